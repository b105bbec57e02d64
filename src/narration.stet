// Puts a run's events into words, for --trace.
import ./dates
import ./plan { Family }
import ./protocol { Day, HoldNumber, Message }
import ./simulation { Event }

pub fn line(family: Family, day: Day, event: Event) -> Text {
  "{dates.format(day)} {family.name()}: {describe(family, event)}\n"
}

fn describe(family: Family, event: Event) -> Text {
  match event {
    :hold_placed(number) => "a reviewer places {hold(family, number)}"
    :hold_released(number) => "a reviewer releases {hold(family, number)}"
    :posted(from, message, copies) => {
      sender = from?.name else "office"
      "{sender} sends {recipient(message)} {contents(family, message)}{fate(copies)}"
    }
    :missed(message) => "{recipient(message)} is down, and misses {contents(family, message)}"
    :delivered(message) => "{recipient(message)} gets {contents(family, message)}"
    :noted(site) => "{site.name} records it, and waits for the contract"
    :refused(site, refusal) => "{site.name} refuses it: {refusal.text}"
    :certified => "office certifies the disposal"
  }
}

table fate(copies: Int) -> Str {
  0    => " (lost)"
  1    => ""
  else => " (duplicated)"
}

fn recipient(message: Message) -> Str {
  match message {
    :request(to, _) => to.name
    :report(_, _) => "office"
  }
}

fn contents(family: Family, message: Message) -> Text {
  match message {
    :request(_, :move(id)) => "the order to move {family.documents[id].name}"
    :request(_, :transfer(id, _)) => "a copy of {family.documents[id].name}"
    :request(_, :receipt(id)) => "a receipt for {family.documents[id].name}"
    :request(_, :hold(number)) => hold(family, number)
    :request(_, :dispose(_)) => "the disposal order"
    :request(_, :purge) => "the order to purge"
    :report(from, :moved(id)) => "word that {family.documents[id].name} has left {from.name}"
    :report(_, :held(number)) => "an acknowledgment of {hold(family, number)}"
    :report(from, :destroyed) => "word that the family is destroyed at {from.name}"
  }
}

fn hold(family: Family, number: HoldNumber) -> Text { "hold {family.holds[number - 1].name}" }
