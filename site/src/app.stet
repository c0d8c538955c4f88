import icons { Icon }
import widgets/toasts
import ./views/controller_sheet { ControllerSheet }
import ./views/kiln_sheet { KilnSheet }
import ./views/notes_sheet { NotesSheet }
import ./views/results { Results }

view Page() {
  <div class="page">
    <header class="masthead screen-only">
      <span class="flame"><Icon name={icons.flame}/></span>
      <hgroup>
        <h1>"Firing Notes to Kiln Program"</h1>
        <p>
          "Paste a schedule as it was shared. Get the segments to key in, and the curve to expect from your own kiln."
        </p>
      </hgroup>
    </header>
    <main>
      <div class="column screen-only"><NotesSheet/><KilnSheet/></div>
      <div class="column"><ControllerSheet/><Results/></div>
    </main>
    <footer class="hint">
      "The curve is an estimate. It assumes that the controller waits for the kiln before timing a hold, and some controllers stop with an error if the kiln lags far behind. Use witness cones, and stay with your kiln."
    </footer>
    <toasts.ToastList/>
  </div>
}
