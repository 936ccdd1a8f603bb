import json
import ./knife { Aim }
import ./samples { line }

// The crumb's one cut is at this x.
fn cut_at(link: Str, x: Int) -> Unfinished {
  Unfinished { link, cuts: [Aim(line(x, -3400, x, 3400))], checksum: 7, help: :unaided }
}

type Label = Int where 0 <= it < 24
type Event = cut(Label) | clear(Label) | win(Label)

// The model notes when each crumb was last cut. It starts with the bin full.
test "the bin has the latest cuts of the twenty crumbs that were cut last" (events: List<Event>) {
  var bin = BreadBin {}, cut_when = Map<Int, Int>()
  for time, event in List.filled_by(20, i => Event.cut(i)) + events {
    match event {
      :cut(label) => bin.keep(cut_at("{label}", time))
      :clear(label) => bin.keep(Unfinished { ..cut_at("{label}", time), cuts: [] })
      :win(label) => bin.forget("{label}")
    }

    match event {
      :cut(label) => cut_when[label] = time
      :clear(label) | :win(label) => _ = cut_when.swap_remove(label)
    }

    oldest = cut_when.values().min()
    if cut_when.size > 20 { cut_when.retain((_, when) => when != oldest) }
    for label in 0..24 {
      expect bin.find("{label}") == cut_when.get(label).map(when => cut_at("{label}", when))
    }
  }
}

test "help is charged to the cuts that had it, moves nothing, and is never given back" {
  var bin = BreadBin { crumbs: [cut_at("5", 0), cut_at("4", 0), cut_at("6", 0)] }
  bin.charge(Unfinished { ..cut_at("4", 0), help: :hint })
  bin.charge(Unfinished { ..cut_at("4", 0), help: :dots })
  bin.charge(Unfinished { ..cut_at("6", 9), help: :dots })
  bin.charge(Unfinished { ..cut_at("7", 0), help: :dots })
  expect bin.crumbs
    == [cut_at("5", 0), Unfinished { ..cut_at("4", 0), help: :hint }, cut_at("6", 0)]
}

// If this has to change, then cuts that people have left may be lost.
test "the bin is saved as it always was" {
  edge = `{"from":{"x":5,"y":-3400},"to":{"x":5,"y":3400}}`
  cut = `{"line":` + edge + `,"stretch":` + edge + `}`
  saved = `{"crumbs":[{"link":"4","cuts":[` + cut + `],"checksum":7,"help":"unaided"}]}`
  expect json.decode<BreadBin>(saved) == BreadBin { crumbs: [cut_at("4", 5)] }
}
