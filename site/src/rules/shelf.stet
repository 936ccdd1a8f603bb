// The homemade crumbs that have been opened lately.
import json { Json }

const shelf_size = 12

// The latest is first.
pub data Shelf { links: List<Text> = [] }
pub Shelf is Json

pub fn Shelf.add(edit self, link: Str) {
  claim 1 <= @links.size <= 12 and @links[0] == link

  // The others keep their order, and only go when there's no room for them.
  spec others = (old @links).filter(other => other != link)
  claim @links[1..] == others[..min(others.size, 11)]

  @links.retain(other => other != link)
  @links.truncate(shelf_size - 1)
  @links.insert(0, link)
}
