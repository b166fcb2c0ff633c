// The tools, and the settings of the one that's in hand.
import icons { Icon }
import ../rules/supplies { Thread }
import ../state/kit { Tool }

pub view Toolbox() {
  <section class="panel toolbox" aria-label="Tools">
    <div class="tools">
      for tool in Tool.all {
        <button class="ghost" aria-pressed={kit.tool == tool} on.click={kit.pick_tool(tool)}>
          <ToolIcon tool={tool}/>
          {tool.label}
        </button>
      }
    </div>
    <Threads/>
  </section>
}

view ToolIcon(tool: Tool) {
  match tool {
    :zipper => <Icon name={icons.spline}/>
  }
}

view Threads() {
  <fieldset>
    <legend>
      if kit.tool == :zipper { "Tape" } else { "Color" }
    </legend>
    <div class="threads">
      for thread in Thread.all {
        <button
          class="swatch"
          aria-label={thread.label}
          data-tip={thread.label}
          aria-pressed={kit.thread == thread}
          style.background-color={thread.color}
          on.click={kit.pick_thread(thread)}
        ></button>
      }
    </div>
  </fieldset>
}
