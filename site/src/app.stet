import widgets/dialog { ConfirmDialog }
import widgets/tooltips { Tooltips }
import ./views/fit_chart { FitChart }
import ./views/hours { Hours }
import ./views/loads { Loads }
import ./views/masthead { Masthead }
import ./views/street_map { StreetMap }
import ./views/tables { Tables }
import ./views/traces { Traces }
import ./views/verdict { Verdict }

view Page() {
  <main class="dark">
    <Masthead/>
    <div class="workbench">
      <div class="side">
        <StreetMap/>
        <Hours/>
        <FitChart/>
      </div>
      <div class="side case">
        <Verdict/>
        <Traces/>
        <Loads/>
      </div>
    </div>
    <Tables/>
    <ConfirmDialog/>
    <Tooltips/>
  </main>
}
