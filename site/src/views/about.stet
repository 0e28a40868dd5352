// What the music is, how to read the picture, and the keys.
import widgets/shortcuts
import ../keyboard

pub view About() {
  <div class="about">
    <p>
      "In Javanese gamelan music, large gongs mark long cycles, and slowing down makes room for "
      "denser playing. This piece is invented, and only borrows that idea and the instruments' names."
    </p>
    <h2>"Reading the picture"</h2>
    <p>
      "Each bead is a note, numbered 1, 2, 3, 5 or 6 as in Java, and it's struck as it passes the "
      "needle. Each circle is the time from one beat to the next, and holds two of the ring within."
    </p>
    <p>
      "A new note is always one step from its parent's next. Its bright arc shows where it lands: "
      "over the top if it falls, and underneath if it rises."
    </p>
    <h2>"Composing"</h2>
    <p>
      "The Compose tab has the notes of the ring that you're in. Raise or lower a gong by its "
      "arrows. Press any other note to flip it to the other side of the note that it lands on. The "
      "finer notes that lead up to it move too."
    </p>
    <p>
      "Repeat gives the next row this row's figure: each ornament there takes the side, above or "
      "below, of the one in the same place here. That row's first note, any gong and any locked "
      "note are left alone. Press it again to carry the figure on."
    </p>
    <p>
      "An outline marks what you've changed. A motif's first seven notes are locked, and it "
      "moves whole with its last. Your piece is kept in this browser. You can undo every change "
      "since the page opened, or restore the original."
    </p>
    <h2>"Getting around"</h2>
    <p>
      "Scroll or pinch to zoom, and drag to turn the ring. The keys 1 to 8 go straight to a ring."
    </p>
    <shortcuts.Sheet commands={keyboard.commands}/>
  </div>
}
