// The tools, with what's left to build with.
import icons { Icon }
import ../commands
import ../hand
import ../session
import ../tool { Tool }
import ./buildings { Cottage, EmptyStorefront }

pub view Toolbox() {
  <div class="toolbox" role="group" aria-label="Tools">
    for tool in Tool.all {
      <button
        class="tool"
        aria-label={tool.label}
        aria-pressed={hand.tool == tool}
        data-tip={tool.tip}
        on.click={hand.pick(tool)}
      >
        <ToolPicture tool={tool}/>
        <span>{tool.label}</span>
        if stock(tool) is some(text) { <small class="stock-{tool.name}">{text}</small> }
      </button>
    }
    <div class="history">
      <button
        class="icon ghost"
        aria-label="Undo"
        data-tip="Undo, and turn back the calendar"
        disabled={not session.can_undo}
        on.click={commands.run(:undo)}
      >
        <Icon name={icons.undo_2}/>
      </button>
      <button
        class="icon ghost"
        aria-label="Redo"
        data-tip="Redo"
        disabled={not session.can_redo}
        on.click={commands.run(:redo)}
      >
        <Icon name={icons.redo_2}/>
      </button>
    </div>
  </div>
}

fn stock(tool: Tool) -> Text? {
  match tool {
    :lane => (try session.game.bridges_left()).with_noun("bridge", "bridges")
    :cottage => "{try session.game.settlers_waiting()} to place"
    else => none
  }
}

view ToolPicture(tool: Tool) {
  match tool {
    :clear => <span class="picture"><Icon name={icons.shovel}/></span>
    :look => <span class="picture"><Icon name={icons.search}/></span>
    :cottage => <svg class="picture" viewBox="-24 -24 48 48" aria-hidden="true"><Cottage/></svg>
    :storefront => <svg class="picture" viewBox="-24 -24 48 48" aria-hidden="true">
      <EmptyStorefront/>
    </svg>
    :lane => <svg class="picture" viewBox="-24 -24 48 48" aria-hidden="true">
      <path class="verge" d="M-14 12h14v-22h14"/>
      <path class="paving" d="M-14 12h14v-22h14"/>
    </svg>
  }
}
