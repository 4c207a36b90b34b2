// The buttons and figures that float over the pool, or beside the wall.
import icons { Icon }
import ./keys { Help }
import ./rules/fitting { Fitting, Kind, Scale }
import ./rules/garden { most_pieces }
import ./session
import ./shelf_dialog { ShelfDialog }
import ./sound
import ./stage

table title_of(kind: Kind) -> Str {
  :tube  => "Tube"
  :chute => "Chute"
  :stone => "Stone"
  :wheel => "Wheel"
  :bell  => "Bell"
  :spout => "Spout"
}

table notch_name(kind: Kind) -> Str? {
  :tube  => "Weight"
  :chute => "Slope"
  :bell  => "Note"
  :spout => "Flow"
  else   => none
}

pub view Controls() {
  var shows_help = false
  var shows_shelf = false
  live is_full = stage.scene.garden.pieces.size == most_pieces

  // The shelf shows the gardens as they were last saved.
  fn open_shelf() {
    stage.save()
    @shows_shelf = true
  }

  <footer>
    if stage.selected?.fitting is some(held) {
      <Inspector held={held}/>
    } else {
      <div class="offers">
        if not session.has_touched {
          <p class="hint">
            "Drag a piece to move it. Press on the wall to hold a leaf in the water."
          </p>
        }
        if stage.visitor.gap_in(stage.open_id) is some(left) {
          <div class="bar put-back">
            <button class="ghost small" disabled={@is_full} on.click={session.put_back()}>
              "Put back the {left.fitting.kind.name}"
            </button>
          </div>
        }
      </div>
    }
    <div class="bar supplies">
      for kind in Kind.all {
        <button
          class="ghost small"
          aria-label="Add a {kind.name}"
          disabled={@is_full}
          on.click={session.hang(kind)}
        >
          <Icon name={icons.plus}/>{title_of(kind)}
        </button>
      }
      if @is_full { <small>"The wall is full."</small> }
      <button class="ghost small" aria-haspopup="dialog" on.click={open_shelf()}>
        <Icon name={icons.sprout}/>"Gardens"
      </button>
      <Tool
        label="Sound"
        icon={if sound.is_on { icons.volume_2 } else { icons.volume_x }}
        aria-pressed={sound.is_on}
        on.click={sound.toggle()}
      />
      <Tool label="Help" icon={icons.info} on.click={@shows_help = true}/>
    </div>
    <Tally/>
  </footer>
  if @shows_shelf { <ShelfDialog on.close={@shows_shelf = false}/> }
  if @shows_help { <Help on.close={@shows_help = false}/> }
}

view Inspector(held: Fitting) {
  <div class="bar inspector" role="group" aria-label="The selected {held.kind.name}">
    if stage.selected?.tube is some(hung) {
      <Balance leverage={hung.leverage()} counterweight={hung.counterweight()}/>
    }
    if notch_name(held.kind) is some(name) {
      <div class="choice">
        <small>{name}</small>
        for notch in 1..=5 {
          <button
            class="ghost small"
            aria-label="{name} {notch}"
            aria-pressed={held.notch == notch}
            on.click={session.set_notch(notch)}
          >
            "{notch}"
          </button>
        }
      </div>
    }
    if held.kind != :spout {
      <div class="choice">
        <small>"Size"</small>
        for scale in Scale.all {
          <button
            class="ghost small"
            aria-label="Make it {scale.name}"
            aria-pressed={held.scale == scale}
            on.click={session.set_scale(scale)}
          >
            {scale.name.first_bytes(1).upper_ascii()}
          </button>
        }
      </div>
    }
    if held.can_turn() {
      <Tool label="Turn it around" icon={icons.arrow_left_right} on.click={session.flip()}/>
    }
    <Tool label="Take it down" icon={icons.trash_2} on.click={session.take_down()}/>
  </div>
}

pub view Tool(label: Str, icon: icons.Drawing, ...button) {
  <button class="ghost small icon" aria-label={label} data-tip={label} ...>
    <Icon name={icon}/>
  </button>
}

view Balance(leverage: Int, counterweight: Int) {
  <div class="balance">
    <small>"Leverage " <span>"{leverage} of {counterweight}"</span></small>
    <div class="gauge">
      <div style.width="{(leverage * 100 / counterweight).clamp(0, 100)}%"></div>
    </div>
  </div>
}

view Tally() {
  live in_tubes = stage.scene.garden.pieces.sum(hung => hung.water())

  <dl class="tally" aria-label="Where the drops are">
    <dt>"Spring"</dt><dd>"{stage.scene.garden.spring}"</dd>
    <dt>"Air"</dt><dd>"{stage.scene.garden.air.size}"</dd>
    <dt>"Tubes"</dt><dd>"{@in_tubes}"</dd>
    <dt>"Pool"</dt><dd>"{stage.scene.garden.pool}"</dd>
  </dl>
}
