import ./views/line { Sheet }
import ./views/tools { Tools }
import ./views/tray { Tray }

view Page() {
  <main class="light">
    <h1>"A Proposal in Pieces"</h1>
    <Sheet/>
    <div class="workbench">
      <Tools/>
      <Tray/>
    </div>
  </main>
}
