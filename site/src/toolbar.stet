// The buttons along the bottom of the window, and a line about what a touch will do.
import icons { Icon }
import ./controls
import ./report { LogReport }
import ./tools { Speed, Tool }

// While a log is open, its buttons take the place of the tools.
pub view Toolbar(log: LogReport?, can_undo: Bool) {
  live hint = match log {
    some(open) => open.story else "Point at a tunnel to learn who chewed it, or zoom in."
    none => controls.tool.hint
  }

  <footer class="dock">
    <div class="hint-line">
      <p class="hint">{@hint}</p>
      if can_undo {
        <button class="primary undo" on.click={controls.ask(:undo_felling)}>
          <Icon name={icons.undo_2}/>
          <span>"Undo felling"</span>
        </button>
      }
    </div>
    <div class="panel row">
      if log is none { <Tools/> }
      <div class="row" role="group" aria-label="Logs">
        if log is not none {
          <button class="ghost" on.click={controls.ask(:close_log)}>
            <Icon name={icons.trees}/>
            <span>"Back to the forest"</span>
          </button>
          <button class="ghost" on.click={controls.ask(:strip_open_log)}>
            <Icon name={Tool.strip.icon}/>
            <span>"Strip this log"</span>
          </button>
        }
        <button class="ghost" on.click={controls.ask(:next_log)}>
          <Icon name={icons.scroll}/>
          <span>
            if log is none { "Peel" } else { "Next log" }
          </span>
        </button>
      </div>
      <Speeds/>
    </div>
  </footer>
}

view Tools() {
  <div class="row" role="group" aria-label="Tools">
    for tool in Tool.all {
      <button
        class="ghost"
        aria-pressed={controls.tool == tool}
        on.click={controls.choose_tool(tool)}
      >
        <Icon name={tool.icon}/>
        <span>{tool.label}</span>
      </button>
    }
  </div>
}

view Speeds() {
  <div class="row" role="group" aria-label="Speed">
    for speed in Speed.all {
      <button
        class="ghost icon"
        aria-label={speed.label}
        aria-pressed={controls.speed == speed}
        data-tip={speed.label}
        on.click={controls.choose_speed(speed)}
      >
        <Icon name={speed.icon}/>
      </button>
    }
  </div>
}
