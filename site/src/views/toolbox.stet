// The tools, and the settings of the one that's in hand.
import icons { Icon }
import ../rules/card { Mark, most_letters }
import ../rules/geometry { Spot }
import ../rules/supplies { Gauge, Patch, Thread }
import ../state/kit { Tool }
import ../state/typing
import ./artwork { FlatMark }
import ./message_box { MessageBox }

pub view Toolbox() {
  <section class="panel toolbox" aria-label="Tools">
    <div class="tools">
      for tool in Tool.all {
        <button class="ghost" aria-pressed={kit.tool == tool} on.click={kit.pick_tool(tool)}>
          <ToolIcon tool={tool}/>
          {tool.label}
        </button>
      }
    </div>
    if kit.tool == :patch { <Patches/> }
    if kit.tool == :words { <PhraseField/> }
    if kit.tool == :message { <MessageBox/> }
    if kit.tool != :unpick { <Threads/> }
    if kit.tool is :yarn | :patch | :words { <Gauges/> }
  </section>
}

view ToolIcon(tool: Tool) {
  match tool {
    :zipper => <Icon name={icons.spline}/>
    :yarn => <Icon name={icons.pencil}/>
    :patch => <Icon name={icons.heart}/>
    :words => <Icon name={icons.type}/>
    :message => <Icon name={icons.mail}/>
    :unpick => <Icon name={icons.scissors}/>
  }
}

view Threads() {
  live chosen = if kit.tool == :message { typing.thread } else { kit.thread }

  fn pick(thread: Thread) {
    kit.pick_thread(thread)
    if kit.tool == :message { typing.dye(thread) }
  }

  <fieldset>
    <legend>
      if kit.tool == :zipper { "Tape" } else { "Color" }
    </legend>
    <div class="threads">
      for thread in Thread.all {
        <button
          class="swatch"
          aria-label={thread.label}
          data-tip={thread.label}
          aria-pressed={@chosen == thread}
          style.background-color={thread.color}
          on.click={pick(thread)}
        ></button>
      }
    </div>
  </fieldset>
}

view Patches() {
  <div class="patches" role="group" aria-label="Patches">
    for patch in Patch.all {
      <button
        class="swatch"
        aria-label={patch.label}
        aria-pressed={kit.patch == patch}
        on.click={kit.pick_patch(patch)}
      >
        <svg viewBox="0 0 64 64" aria-hidden="true">
          <FlatMark
            mark={Mark {
              shape: :patch(patch, Spot { x: 32, y: 32 }),
              thread: kit.thread,
              gauge: :small,
            }}
          />
        </svg>
      </button>
    }
  </div>
}

view PhraseField() {
  <input
    aria-label="Your words"
    placeholder="Happy birthday!"
    autocomplete="off"
    autofocus
    maxlength={most_letters}
    value={kit.phrase}
    on.input={kit.write(value)}
  />
}

view Gauges() {
  <fieldset>
    <legend>"Size"</legend>
    <div class="segmented gauges">
      for gauge in Gauge.all {
        <button
          aria-label={gauge.label}
          aria-pressed={kit.gauge == gauge}
          on.click={kit.pick_gauge(gauge)}
        >
          <span class="dot dot-{gauge.name}"></span>
        </button>
      }
    </div>
  </fieldset>
}
