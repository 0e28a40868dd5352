// The listener's favorite depths. A bookmark has no place in the cycle, so going to one is only a
// zoom.
import json { Json }
import ./depth { Depth, nearest_tenth, one_ring, rings_around }

// A bookmark with a blank name goes by the rings that it's at.
pub data Bookmark { key depth: Depth, name: Text = "" }

// They're kept from the outside in, with no more than one at each depth that the page can show.
pub type Bookmarks { pub readonly all: List<Bookmark> = [] }
  claim every mark in @all { mark.depth == nearest_tenth(mark.depth) }
  // allow(slow-guard): there are only 71 such depths, so a longer list is soon out of order.
  claim every later in 0..@all.size {
    every earlier in 0..later { @all[earlier].depth < @all[later].depth }
  }

pub Bookmark is Json
pub Bookmarks is Json

pub fn Bookmarks.new() -> Bookmarks { Bookmarks {} }

pub fn Bookmarks.near(self, depth: Depth) -> Bookmark? {
  @all.first_where(mark => mark.depth == nearest_tenth(depth))
}

// If there's one there already, it's left as it is.
pub fn Bookmarks.add(edit self, depth: Depth, name: Str = "") {
  claim @all.any(mark => (mark.depth - depth).abs() <= one_ring / 20)
  claim every mark in old @all { @all.has(mark) }
  claim every mark in @all {
    (old @all).has(mark) or (mark.depth == nearest_tenth(depth) and mark.name == name)
  }

  if @near(depth) is not none { return }
  mark = Bookmark { depth: nearest_tenth(depth), name }
  @all.insert(@all.find_where(other => other.depth > mark.depth) else @all.size, mark)
}

pub fn Bookmarks.remove(edit self, depth: Depth) {
  claim @all == (old @all).filter(mark => mark.depth != depth)

  @all.retain(mark => mark.depth != depth)
}

// Undoes a removal. The depth may have been bookmarked again since, and even given a newer name.
pub fn Bookmarks.restore(edit self, removed: Bookmark) {
  spec depth = nearest_tenth(removed.depth)
  spec has_newer_name = (old @all).any(mark => mark.depth == depth and not mark.name.is_blank())
  claim has_newer_name or @all.has(Bookmark { depth, name: removed.name })

  // It costs her no other bookmark, and no name that she has typed.
  claim every mark in old @all {
    @all.has(mark) or (mark.depth == depth and mark.name.is_blank())
  }

  claim every mark in @all { (old @all).has(mark) or mark.depth == depth }

  @add(removed.depth, name: removed.name)
  if @near(removed.depth) is some(mark) and mark.name.is_blank() {
    @rename(mark.depth, removed.name)
  }
}

pub fn Bookmarks.rename(edit self, depth: Depth, name: Str) {
  claim @all.size == old @all.size
  claim every i, mark in old @all {
    @all[i] == if mark.depth == depth { Bookmark { depth, name } } else { mark }
  }

  for edit mark in @all {
    if mark.depth == depth { mark.name = name }
  }
}

pub fn Bookmark.title(self) -> Text {
  if @name.is_blank() { plain_name(@depth) } else { @name }
}

pub fn plain_name(depth: Depth) -> Text {
  (outer, inner, between) = rings_around(depth)
  if between == 0 { outer.title } else { "{outer.title} into {inner.title}" }
}

test "bookmarks are rounded and put in order, and a second at the same depth changes nothing" {
  var marks = Bookmarks()
  marks.add(4_460, name: "Rain")
  marks.add(0)
  marks.add(7_000, name: " ")
  marks.add(4_549, name: "Snow")
  marks.add(2_349)
  expect marks.all.map(mark => mark.depth) == [0, 2_300, 4_500, 7_000]
  expect marks.all.map(mark => mark.title()) == ["Gong", "Slenthem into Saron", "Rain", "Gambang"]
}
