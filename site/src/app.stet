import ./views/stage { Stage }

view Page() {
  <div class="page dark">
    <main>
      <Stage/>
      <header>
        <h1>"Circles " <i>"within the"</i> " Gong"</h1>
        <p>"Zoom in, and the music slows down and fills with finer patterns."</p>
      </header>
    </main>
  </div>
}
