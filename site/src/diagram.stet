// The diagram of claims and documents, on a canvas that pans and zooms.
import icons { Icon }
import page
import extra/gestures
import extra/zoomable/buttons
import ./boxes { ClaimCard, DocumentCard, VacantCard }
import ./editing
import ./lines { Lines, Overlay }
import ./scene
import ./selection
import ./viewport
import ./wiring

pub view Diagram() {
  <div class="diagram">
    <Canvas/>
    if scene.plan.boxes.is_empty() { <NoClaims/> }
    if viewport.unseen_count > 0 { <Unseen/> }
    // The buttons ask to double or halve the scale, which is too coarse a step for text.
    <buttons.Buttons
      can_zoom_in={viewport.placement.scale < viewport.max_scale}
      can_zoom_out={viewport.placement.scale > viewport.min_scale}
      on.zoom={viewport.zoom_by(value.sqrt())}
    />
  </div>
}

view Canvas() {
  var pointers = gestures.Pointers.new()
  var began_on_paper = false

  fn press(event: PointerEvent) {
    if event.button != 0 { return }
    @pointers.press(event)
    @began_on_paper = event.target_is_self

    // A second finger turns a drag into a pinch.
    if @pointers.count() > 1 { wiring.cancel() }
  }

  fn move(event: PointerEvent) {
    motion = @pointers.move(event) else return
    if wiring.held is none { return viewport.follow(motion) }
    wiring.pull_to(event.x, event.y)
  }

  fn lift(event: PointerEvent) {
    if @pointers.lift(event) and @began_on_paper { selection.clear() }
    wiring.let_go()
  }

  task measure {
    await page.watch_rect("#canvas", rect => viewport.set_frame(rect))
  }

  task show_selected {
    restart on selection.chain

    await next_draw()
    if selection.chain.last() is some(number) {
      viewport.bring_into_view("#claim-{number} .heading")
    }
  }

  <div
    id="canvas"
    role="group"
    aria-label="Claim diagram"
    tabindex="0"
    on.pointerdown={press(event)}
    on.pointermove={move(event)}
    on.pointerup={lift(event)}
    on.pointercancel={
      @pointers.cancel(event)
      wiring.cancel()
    }
    on.wheel.prevent={viewport.follow(gestures.wheel(event))}
    on.keydown={
      if gestures.key(event, viewport.frame.width, viewport.frame.height) is some(motion) {
        viewport.follow(motion)
      }
    }
    on.focusin={viewport.bring_into_view("#canvas :focus")}
  >
    <Drawing/>
  </div>
}

view Drawing() {
  (plan, placement) = (scene.plan, viewport.placement)

  <div
    class="drawing"
    style.transform="translate({placement.x}px, {placement.y}px) scale({placement.scale})"
  >
    <Lines plan={plan}/>
    if plan.documents.is_empty() and not plan.boxes.is_empty() { <VacantCard/> }
    for lane, number in plan.documents key number { <DocumentCard number={number} lane={lane}/> }
    for box in plan.boxes {
      <ClaimCard
        box={box}
        documents={plan.documents}
        findings={scene.findings.get(box.number) else []}
      />
    }
    <Overlay plan={plan}/>
  </div>
}

view Unseen() {
  <button
    class="small unseen"
    data-tip="Fit every claim in"
    on.click={
      viewport.show_all()
      Window.focus("canvas")
    }
  >
    <Icon name={icons.scan}/>"{viewport.unseen_count.with_noun("claim", "claims")} out of view"
  </button>
}

view NoClaims() {
  <div class="invitation">
    <h2>"No claims yet"</h2>
    <p class="muted">"Paste them from the application, or enter them one at a time."</p>
    <div class="row">
      <button class="primary" on.click={editing.paste_claims()}>"Paste claims"</button>
      <button on.click={editing.add_claim([])}>"Enter claim 1"</button>
    </div>
  </div>
}
