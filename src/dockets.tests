// Random plans with matters, and a plain model of the holds that those place.
import random
import ./dates
import ./protocol { Day }
import ./samples { Dispute, Sample }

// A `covers` line. Its kind is `contract` or `party`.
pub data Scope { kind: Text, name: Text, from: Day? }

// A matter, which is typed above the file with the number `above`, or else at the end.
pub data Lawsuit { dispute: Dispute, scopes: List<Scope>, above: Int }

// There's a list of parties for each of the sample's files.
pub data Docket { sample: Sample, parties: List<List<Text>>, lawsuits: List<Lawsuit> }

pub fn Docket.new(edit rng: random.Rng) -> Docket {
  sample = Sample(edit rng)
  names: List<Text> = ["p", "ṕ", "m0", sample.files[0].name()]
  parties = sample.files.map(_ => names.filter(_ => rng.below(3) == 0))
  targets: List<(Text, Text)> = sample.files.map(file => ("contract", file.name()))
    + parties.flat_map(each => each.map(name => ("party", name)))

  var lawsuits = List<Lawsuit>()
  for number in 0..rng.between(1, 4) {
    placed = samples.first_day + rng.below(35)
    length = rng.below(15)
    released: Day? = if rng.below(3) == 0 { none } else { placed + length }
    var scopes = List<Scope>()
    for _ in 0..rng.between(1, 6) {
      (kind, name) = targets[rng.below(targets.size)]
      from: Day? = if rng.below(3) == 0 { none } else { placed + rng.between(0, length) }
      scopes.push(Scope { kind, name, from })
    }

    // Few holds would be late by chance, so these lines race the disposals.
    for file in sample.files {
      from = file.keep_through() + rng.between(2, 9)
      if placed <= from <= (released else from) and rng.below(3) > 0 {
        scopes.push(Scope { kind: "contract", name: file.name(), from })
      }
    }

    dispute = Dispute { name: "m{number}", placed, released }
    lawsuits.push(Lawsuit { dispute, scopes, above: rng.between(0, sample.files.size) })
  }

  Docket { sample, parties, lawsuits: lawsuits.sorted_by(lawsuit => lawsuit.above) }
}

fn Docket.matters_above(self, number: Int) -> Text {
  var lines = ""
  for lawsuit in @lawsuits.filter(lawsuit => lawsuit.above == number) {
    lines.add(lawsuit.dispute.line("matter"))
    for scope in lawsuit.scopes {
      from = scope.from.map(day => " from {dates.format(day)}") else ""
      lines.add("covers {scope.kind} {scope.name}{from}\n")
    }
  }

  lines
}

pub fn Docket.plan(self, until: Day) -> Text {
  var lines = @sample.settings(until)
  for number, file in @sample.files {
    lines.add(@matters_above(number) + file.lines())
    for party in @parties[number] { lines.add("party {party}\n") }
  }

  lines + @matters_above(@sample.files.size)
}

// The same plan with no matters, and their holds typed at each family's end.
pub fn Docket.typed_out(self) -> Sample {
  var sample = copy @sample
  for number, edit file in sample.files {
    for lawsuit in @lawsuits {
      reaching = lawsuit.scopes.filter(scope => {
        if scope.kind == "party" {
          @parties[number].has(scope.name)
        } else {
          scope.name == file.name()
        }
      })

      if reaching.map(scope => scope.from else lawsuit.dispute.placed).min() is some(placed) {
        file.disputes.push(Dispute { ..lawsuit.dispute, placed })
      }
    }
  }

  sample
}
