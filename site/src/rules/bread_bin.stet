// The unfinished crumbs whose cuts changed most recently.
import json { Json }
import ./unfinished { Unfinished }

const bin_size = 20

// The latest is first.
pub data BreadBin { crumbs: List<Unfinished> = [] }
pub BreadBin is Json

pub fn BreadBin.find(self, link: Str) -> read Unfinished? {
  claim (result is none) == every crumb in @crumbs { crumb.link != link }
  claim if result is some(found) { found.link == link and @crumbs.has(found) }

  @crumbs.first_where(crumb => crumb.link == link)
}

// This is for a crumb whose cuts have just changed.
pub fn BreadBin.keep(edit self, changed: Unfinished) {
  spec others = (old @crumbs).filter(other => other.link != changed.link)
  claim @find(changed.link) == if changed.cuts.is_empty() { none } else { some(changed) }

  // The others keep their order, and only go to make room for a crumb that has cuts.
  claim if changed.cuts.is_empty() {
    @crumbs == others
  } else {
    @crumbs == [changed] + others[..min(others.size, 19)]
  }

  @forget(changed.link)
  if changed.cuts.is_empty() { return }
  @crumbs.truncate(bin_size - 1)
  @crumbs.insert(0, changed)
}

pub fn BreadBin.forget(edit self, link: Str) {
  claim @find(link) is none
  claim @crumbs == (old @crumbs).filter(other => other.link != link)

  @crumbs.retain(other => other.link != link)
}
