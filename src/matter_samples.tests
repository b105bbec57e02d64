// Random plans with matters, and a plain model of the holds that those place.
import random
import ./dates
import ./protocol { Day }
import ./samples { Sample, SampleHold, placing }

// A `covers` line. Its kind is `contract` or `party`.
pub data SampleCover { kind: Text, name: Text, from: Day? }

// A matter, which is typed above the family with the number `above`, or else at the end.
pub data SampleMatter {
  name: Text,
  placed: Day,
  released: Day?,
  covers: List<SampleCover>,
  above: Int,
}

// There's a list of parties for each of the sample's families.
pub data SampleWithMatters {
  sample: Sample,
  parties: List<List<Text>>,
  matters: List<SampleMatter>,
}

pub fn SampleWithMatters.new(edit rng: random.Rng) -> SampleWithMatters {
  sample = Sample(edit rng)
  names: List<Text> = ["p", "ṕ", "m0", sample.families[0].name()]
  parties = sample.families.map(_ => names.filter(_ => rng.below(3) == 0))
  targets: List<(Text, Text)> = sample.families.map(family => ("contract", family.name()))
    + parties.flat_map(each => each.map(name => ("party", name)))

  var matters = List<SampleMatter>()
  for number in 0..rng.between(1, 4) {
    placed = samples.first_day + rng.below(35)
    length = rng.below(15)
    released: Day? = if rng.below(3) == 0 { none } else { placed + length }
    var covers = List<SampleCover>()
    for _ in 0..rng.between(1, 6) {
      (kind, name) = targets[rng.below(targets.size)]
      from: Day? = if rng.below(3) == 0 { none } else { placed + rng.between(0, length) }
      covers.push(SampleCover { kind, name, from })
    }

    // Few holds would be late by chance, so these lines race the disposals.
    for family in sample.families {
      from = family.keep_through() + rng.between(2, 9)
      if placed <= from <= (released else from) and rng.below(3) > 0 {
        covers.push(SampleCover { kind: "contract", name: family.name(), from })
      }
    }

    above = rng.between(0, sample.families.size)
    matters.push(SampleMatter { name: "m{number}", placed, released, covers, above })
  }

  SampleWithMatters { sample, parties, matters: matters.sorted_by(matter => matter.above) }
}

fn SampleWithMatters.matters_above(self, number: Int) -> Text {
  var lines = ""
  for matter in @matters.filter(matter => matter.above == number) {
    lines.add("matter {matter.name} {placing(matter.placed, matter.released)}\n")
    for cover in matter.covers {
      from = cover.from.map(day => " from {dates.format(day)}") else ""
      lines.add("covers {cover.kind} {cover.name}{from}\n")
    }
  }

  lines
}

pub fn SampleWithMatters.plan(self, until: Day) -> Text {
  var lines = @sample.settings(until)
  for number, family in @sample.families {
    lines.add(@matters_above(number) + family.lines())
    for party in @parties[number] { lines.add("party {party}\n") }
  }

  lines + @matters_above(@sample.families.size)
}

// The same plan with no matters, and their holds typed at each family's end.
pub fn SampleWithMatters.typed_out(self) -> Sample {
  var sample = copy @sample
  for number, edit family in sample.families {
    for matter in @matters {
      reaching = matter.covers.filter(cover => {
        if cover.kind == "party" {
          @parties[number].has(cover.name)
        } else {
          cover.name == family.name()
        }
      })

      if reaching.map(cover => cover.from else matter.placed).min() is some(placed) {
        family.holds.push(SampleHold { name: matter.name, placed, released: matter.released })
      }
    }
  }

  sample
}
