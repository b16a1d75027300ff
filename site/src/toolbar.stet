// The tools and the speeds, along the bottom of the window.
import icons { Icon }
import ./controls
import ./tools { Speed, Tool }

pub view Toolbar() {
  <footer class="dock">
    <p class="hint">{controls.tool.hint}</p>
    <div class="panel row">
      <div class="row" role="group" aria-label="Tools">
        for tool in Tool.all {
          <button
            class="ghost"
            aria-pressed={controls.tool == tool}
            on.click={controls.choose_tool(tool)}
          >
            <Icon name={tool.icon}/>
            <span>{tool.label}</span>
          </button>
        }
      </div>
      <div class="row" role="group" aria-label="Speed">
        for speed in Speed.all {
          <button
            class="ghost icon"
            aria-label={speed.label}
            aria-pressed={controls.speed == speed}
            data-tip={speed.label}
            on.click={controls.choose_speed(speed)}
          >
            <Icon name={speed.icon}/>
          </button>
        }
      </div>
    </div>
  </footer>
}
