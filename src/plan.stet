// A plan, once plan_reader.stet has read it: the settings, families and matters to simulate.
import ./matters { Matter, MatterId }
import ./network { Conditions, Days }
import ./office { Schedule }
import ./protocol { Day, contract }

pub data Document { name: Text, signed: Day, schedule: Schedule }

// A hold that was typed in its family has no matter.
pub data PlannedHold { name: Text, placed: Day, released: Day?, matter: MatterId? = none }

// The first document is the contract. The holds are in the order that they're placed, which is the
// order in which the office numbers them.
pub data Family {
  documents: List<Document>,
  parties: List<Text> = [],
  holds: List<PlannedHold> = [],
} where documents.size > 0

pub spec fn has_holds_in_order(family: Family) -> Bool {
  every later, hold in family.holds {
    every earlier in 0..later { family.holds[earlier].placed <= hold.placed }
  }
}

pub fn Family.name(self) -> Str { @documents[contract].name }

pub data Plan {
  until: Day,
  conditions: Conditions,
  retry_after: Days,
  certify_after: Days?,
  families: List<Family>,
  matters: List<Matter>,
}
