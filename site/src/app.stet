import widgets/dialog
import ./changes
import ./commands
import ./panel
import ./poster_view { PosterView }
import ./retouching { Retouching }
import ./roll_call { RollCall }

// A reload forgets how to undo a Clear, so the page never makes one without a yes.
claim before changes.clear() { dialog.confirm returned true }

view Page() {
  <main class="circus dark" on.keydown={commands.hear(event)}>
    <h1 class="sr-only">"The Great Circulating Circus"</h1>
    <PosterView/>
    <aside class="panel">
      <panel.Ringmaster/>
      <panel.Tools/>
      <section class="retouching"><Retouching/></section>
      <section><h2>"Dip your brush"</h2><panel.Inks/></section>
      <section><h2>"Or bring on an act"</h2><panel.Acts/></section>
      <section><RollCall/></section>
      <section><h2>"To the printer"</h2><panel.Printer/></section>
    </aside>
    <dialog.ConfirmDialog/>
  </main>
}
