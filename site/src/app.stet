import ./views/masthead { Masthead }
import ./views/street_map { StreetMap }

view Page() {
  <main class="dark">
    <Masthead/>
    <div class="workbench">
      <div class="side">
        <StreetMap/>
      </div>
    </div>
  </main>
}
