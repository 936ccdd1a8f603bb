// The unfinished crumbs whose cuts changed most recently.
import json { Json }
import ./unfinished { Unfinished }

const bin_size = 20

// The latest is first.
pub data BreadBin { crumbs: List<Unfinished> = [] }
pub BreadBin is Json

pub fn BreadBin.find(self, link: Str) -> read Unfinished? {
  claim (result is none) == every crumb in @crumbs { crumb.link != link }
  claim if result is some(found) { found.link == link and @crumbs.has(found) }

  @crumbs.first_where(crumb => crumb.link == link)
}

// This is for a crumb whose cuts have just changed.
pub fn BreadBin.keep(edit self, changed: Unfinished) {
  spec others = (old @crumbs).filter(other => other.link != changed.link)
  claim @find(changed.link) == if changed.cuts.is_empty() { none } else { some(changed) }

  // The others keep their order, and only go to make room for a crumb that has cuts.
  claim if changed.cuts.is_empty() {
    @crumbs == others
  } else {
    @crumbs == [changed] + others[..min(others.size, 19)]
  }

  @forget(changed.link)
  if changed.cuts.is_empty() { return }
  @crumbs.truncate(bin_size - 1)
  @crumbs.insert(0, changed)
}

// This is for a crumb that has just had help. That's no change of cuts, so it moves nothing. Nor is
// it charged to different cuts, which another tab may have made since.
pub fn BreadBin.charge(edit self, helped: Unfinished) {
  claim @crumbs.size == (old @crumbs).size
  claim every i, was in old @crumbs {
    is_helped = was.link == helped.link and was.cuts == helped.cuts
    @crumbs[i] == Unfinished { ..was, help: @crumbs[i].help }
      and @crumbs[i].help.stars
        == min(was.help.stars, if is_helped { helped.help.stars } else { 3 })
  }

  for edit crumb in @crumbs {
    if crumb.link == helped.link and crumb.cuts == helped.cuts {
      crumb.help = crumb.help.and_also(helped.help)
    }
  }
}

pub fn BreadBin.forget(edit self, link: Str) {
  claim @find(link) is none
  claim @crumbs == (old @crumbs).filter(other => other.link != link)

  @crumbs.retain(other => other.link != link)
}
