// The list of bookmarks, to go to, name or remove.
import icons { Icon }
import ../favorites
import ../focus
import ../picture/ink { hue_of }
import ../player
import ../rules/bookmarks { Bookmark, plain_name }
import ../rules/depth { depth_text, nearest_ring, nearest_tenth }

pub view BookmarkList() {
  <p class="lede">
    if favorites.bookmarks.all.is_empty() {
      "No bookmarks yet. When you find a depth that you love, even between two rings, press Bookmark "
      "and it will be kept here."
    } else {
      "Press a depth to glide there, without losing your place in the cycle. Type to name it."
    }
  </p>

  // With this tabindex, the list catches the focus of a row that goes and hands it to no neighbor.
  // That's the only row, or one that's removed by the B key or in another tab.
  <ul tabindex="-1">
    for mark in favorites.bookmarks.all { <Row mark={mark}/> }
  </ul>
}

view Row(mark: Bookmark) {
  depth = depth_text(mark.depth)

  <li
    id={focus.id_of(:bookmark(mark.depth))}
    tabindex="-1"
    style.--hue={hue_of(nearest_ring(mark.depth))}
  >
    <button
      class="go"
      aria-label="Go to depth {depth}"
      aria-current={nearest_tenth(player.playhead.goal) == mark.depth}
      on.click={player.zoom_to(mark.depth)}
    >
      {depth}
    </button>
    <input
      aria-label="Name for depth {depth}"
      maxlength="40"
      placeholder={plain_name(mark.depth)}
      value={mark.name}
      on.input={favorites.rename(mark.depth, value)}
    />
    <button class="ghost icon" aria-label="Remove depth {depth}" on.click={remove(mark)}>
      <Icon name={icons.x}/>
    </button>
  </li>
}

// The next row takes the focus, or else the one before, so that Tab goes on from there.
fn remove(mark: Bookmark) {
  favorites.remove(mark)
  marks = favorites.bookmarks.all
  neighbor = marks.first_where(it => it.depth > mark.depth) else marks.last() else return
  focus.retreat_to(:bookmark(neighbor.depth))
}
