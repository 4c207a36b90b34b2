// The shelf, as a person sees it.
import browser
import icons { Icon }
import widgets/dialog { Dialog }
import ./controls { Tool }
import ./names { Name }
import ./rules/layouts { Layout }
import ./shelf { Arrangement, Plot }
import ./sketch { Sketch }
import ./stage
import ./world { GardenId }

pub view ShelfDialog(on.close) {
  live is_full = stage.shelf.is_full()

  fn add(source: Name, fittings: Arrangement) {
    if stage.add(source, fittings) { on.close() }
  }

  fn copy_pieces() {
    shown = copy stage.shelf.plots[stage.open_id]
    add(shown.name, shown.fittings)
  }

  <Dialog class="shelf" aria-label="The shelf of gardens" on.close={on.close()}>
    <div class="stack">
      <header class="row">
        <h2>"Your gardens"</h2>
        <button class="ghost icon" aria-label="Close the shelf" on.click={on.close()}>
          <Icon name={icons.x}/>
        </button>
      </header>
      <ul class="plots" tabindex="-1">
        for id in stage.shelf.ids() {
          <Card id={id} plot={stage.shelf.plots[id]} on.open={on.close()}/>
        }
      </ul>
      <h3>"Add a garden"</h3>
      if @is_full {
        <p role="status">"The shelf is full. Remove a garden to make room."</p>
      }
      <div class="row">
        for layout in Layout.all {
          <button
            aria-label="Add {layout.title}"
            disabled={@is_full}
            on.click={add(layout.title, layout.fittings())}
          >
            {layout.title}
          </button>
        }
        <button disabled={@is_full} on.click={copy_pieces()}>"These pieces on a bare wall"</button>
      </div>
    </div>
  </Dialog>
}

view Card(id: GardenId, plot: Plot, on.open) {
  var is_renaming = false
  var is_removing = false
  live is_open = id == stage.open_id

  fn open() {
    stage.open(id)
    if stage.open_id == id { on.open() }
  }

  // A task stops with its view, so the question goes if the GPU is lost, or if another tab removes
  // the garden.
  task ask_to_remove {
    run while @is_removing

    question = "Remove “{plot.name}”?"
    detail = "Its pieces and its moss will be gone for good."
    if await dialog.confirm(question, detail: detail, accept: "Remove", is_destructive: true) {
      stage.remove(id)
    }

    @is_removing = false
  }

  <li>
    <button class="plain" aria-label="Open {plot.name}" aria-current={@is_open} on.click={open()}>
      <Sketch plot={plot}/>
      <strong>{plot.name}</strong>
    </button>
    if @is_open { <span class="badge">"Open now"</span> }
    <div class="row">
      <Tool label="Rename {plot.name}" icon={icons.pencil} on.click={@is_renaming = true}/>
      <Tool
        label="Remove {plot.name}"
        icon={icons.trash_2}
        disabled={stage.shelf.plots.size == 1}
        on.click={@is_removing = true}
      />
    </div>
    if @is_renaming {
      <Renaming id={id} name={plot.name} on.close={@is_renaming = false}/>
    }
  </li>
}

view Renaming(id: GardenId, name: Name, on.close) {
  var typed: Text = name
  var refusal: names.Refusal? = none

  fn submit() {
    stage.rename(id, @typed) catch reason {
      @refusal = reason
      return
    }

    on.close()
  }

  <Dialog class="renaming" aria-label="Rename {name}" on.close={on.close()}>
    <form on.submit={submit()}>
      <label>
        "A new name for “{name}”"
        <input
          aria-label="New name"
          aria-invalid={@refusal is not none}
          autocomplete="off"
          autofocus
          value={edit @typed}
          on.input={@refusal = none}
          on.mount={element.select()}
        />
      </label>
      if @refusal is some(shown) { <p class="danger" role="alert">{shown.reason}</p> }
      <footer>
        <button type="button" on.click={on.close()}>"Cancel"</button>
        <button class="primary">"Rename"</button>
      </footer>
    </form>
  </Dialog>
}
