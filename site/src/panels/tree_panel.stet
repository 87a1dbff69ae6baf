// The selected tree: its size, its place, its growth, and how its clearance runs out.
import icons { Icon }
import ../rules/outline { TreeHeight, TreeWidth }
import ../rules/span { Along }
import ../rules/tree { Hold, Side, Tree }
import ../rules/wording
import ../state/document
import ../state/trees
import ../state/viewing
import ./clearance_chart { ClearanceChart }
import ./field { Field }

pub view TreePanel() {
  if viewing.selected is some(tree) {
    <TreeForm key={tree.id} tree={tree}/>
  } else {
    <p class="empty">"Choose a tree in the picture or the list, to shape it and set its growth."</p>
  }
}

view TreeForm(tree: Tree) {
  live extent = outline.extent(tree.outline)

  // Dragging can make a crown smaller than these fields take, and they're then blank.
  live height = TreeHeight.of(@extent.top)
  live width = TreeWidth.of(@extent.width())

  fn move_to(middle: Along) {
    trees.change(tree.id, it => it.outline = outline.shifted(it.outline, middle - @extent.middle()))
  }

  fn set_height(typed: TreeHeight?) {
    chosen = typed else return
    trees.change(tree.id, it => it.outline = outline.with_height(it.outline, chosen))
  }

  fn set_width(typed: TreeWidth?) {
    chosen = typed else return
    trees.change(tree.id, it => it.outline = outline.with_width(it.outline, chosen))
  }

  <div class="fields">
    <label>
      "Name of {wording.tag(tree)}"
      <input value={tree.name} on.change={trees.change(tree.id, it => it.name = value.trim())}/>
    </label>
    <Field label="Grows up" unit="m/yr" range="0 to 5, to the centimeter">
      <input
        inputmode="decimal"
        value={tree.growth.up}
        on.change={trees.change(tree.id, it => it.growth.up = value)}
      />
    </Field>
    <Field label="Grows out" unit="m/yr" range="0 to 5, to the centimeter">
      <input
        inputmode="decimal"
        value={tree.growth.out}
        on.change={trees.change(tree.id, it => it.growth.out = value)}
      />
    </Field>
    <Field label="From pole A" unit="m" range="-100 to 400, to the centimeter">
      <input value={@extent.middle()} on.change={move_to(value)}/>
    </Field>
    <Field label="Height" unit="m" range="0.5 to 80, to the centimeter">
      <input inputmode="decimal" value={@height} on.change={set_height(value)}/>
    </Field>
    <Field label="Width" unit="m" range="0.5 to 60, to the centimeter">
      <input inputmode="decimal" value={@width} on.change={set_width(value)}/>
    </Field>
    <Position tree={tree}/>
    <label class="whole">
      "On hold"
      <select value={tree.hold} on.change={trees.change(tree.id, it => it.hold = value)}>
        for hold in Hold.all { <option value={hold.name}>{hold.label}</option> }
      </select>
    </label>
  </div>
  <p class="hint">
    "To the side is measured level, from the still wire to the crown's nearest edge. At 0, the tree is in line with the wire."
  </p>
  if tree.growth.out > tree.growth.up {
    <p class="hint">
      "It grows out in every direction, so its top also rises by {tree.growth.out} m a year."
    </p>
  }
  for note in document.notes_for(tree) { <p class="alert warning">{note.warning}</p> }
  if document.corridor is some(corridor) { <ClearanceChart tree={tree} corridor={corridor}/> }
  <div class="row">
    <button class="small" on.click={trees.remove(tree)}>
      <Icon name={icons.trash_2}/>"Remove this tree"
    </button>
  </div>
}

view Position(tree: Tree) {
  <Field label="To the side" unit="m" range="0 to 50, to the centimeter">
    <input
      inputmode="decimal"
      value={tree.aside}
      on.change={trees.change(tree.id, it => it.aside = value)}
    />
  </Field>
  <label>
    "Side, from pole A"
    <select value={tree.side} on.change={trees.change(tree.id, it => it.side = value)}>
      for side in Side.all { <option value={side.name}>{side.label}</option> }
    </select>
  </label>
}
