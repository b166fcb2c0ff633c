// Draws the message on the cloth. It's fitted to the opened card, so no zipper carries it along.
import ../art/writing { Run }
import ../rules/supplies { Thread }
import ../rules/warp { Warp }
import ../state/desk
import ../state/message_fit
import ./artwork { LookView }

// A sheet is drawn while it's still mostly covered, so a screen reader isn't given this.
pub view MessageView() {
  writing = message_fit.writing else return
  thread = desk.card.message?.thread else return

  <g class="message" aria-hidden="true">
    for i, line in writing.lines key i {
      <g class="line" data-text={line.map(run => run.text).join(" ")}>
        for j, run in line key j { <RunView run={run} thread={thread}/> }
      </g>
    }
  </g>
}

view RunView(run: Run, thread: Thread) {
  <LookView look={run.look(thread)} color={thread.color} seams={[]} warp={Warp([])}/>
}
