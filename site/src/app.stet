import ./art/picture { Picture }
import ./rules/story

view Page() {
  <main class="flow light">
    <h1>"A Proposal in Pieces"</h1>
    for i, scene in story.scenes key i {
      <section class="row" aria-label={scene.puzzle.text()}>
        for j, piece in scene.puzzle.known key j { <Picture piece={piece}/> }
      </section>
    }
  </main>
}
