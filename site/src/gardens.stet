// The shelf, as a person sees it.
import icons { Icon }
import widgets/dialog { Dialog }
import ./names { Name }
import ./rules/layouts { Layout }
import ./shelf { Arrangement, Plot }
import ./sketch { Sketch }
import ./stage
import ./world { GardenId }

pub view Gardens(on.close) {
  live is_full = stage.gardens.is_full()

  fn add(source: Name, fittings: Arrangement) {
    if stage.add(source, fittings) { on.close() }
  }

  fn copy_pieces() {
    shown = copy stage.gardens.plots[stage.open_id]
    add(shown.name, shown.fittings)
  }

  <Dialog class="shelf" aria-label="The shelf of gardens" on.close={on.close()}>
    <div class="stack">
      <header class="row">
        <h2>"Your gardens"</h2>
        <button class="ghost icon" aria-label="Close the shelf" on.click={on.close()}>
          <Icon name={icons.x}/>
        </button>
      </header>
      <ul class="plots">
        for id in stage.gardens.ids() {
          <Card id={id} plot={stage.gardens.plots[id]} on.open={on.close()}/>
        }
      </ul>
      <h3>"Add a garden"</h3>
      if @is_full {
        <p role="status">"The shelf is full. Remove a garden to make room."</p>
      }
      <div class="row">
        for layout in Layout.all {
          <button
            aria-label="Add {layout.title}"
            disabled={@is_full}
            on.click={add(layout.title, layout.fittings())}
          >
            {layout.title}
          </button>
        }
        <button disabled={@is_full} on.click={copy_pieces()}>"These pieces on a bare wall"</button>
      </div>
    </div>
  </Dialog>
}

view Card(id: GardenId, plot: Plot, on.open) {
  live is_open = id == stage.open_id

  fn open() {
    stage.open(id)
    if stage.open_id == id { on.open() }
  }

  <li>
    <button class="plain" aria-label="Open {plot.name}" aria-current={@is_open} on.click={open()}>
      <Sketch plot={plot}/>
      <strong>{plot.name}</strong>
    </button>
    <div class="row">
      if @is_open { <span class="badge primary">"Open now"</span> }
    </div>
  </li>
}
