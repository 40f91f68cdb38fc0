// The editor's tools.
import icons { Icon }
import ./workshop { Tool }

pub view Tools() {
  <div class="tools" role="group" aria-label="What a press on a spot does">
    for tool in Tool.all {
      <button aria-pressed={tool == workshop.tool} on.click={workshop.pick(tool)}>
        <span class="sign for-{tool.name}" aria-hidden="true">
          match tool {
            :list => <Icon name={icons.mail}/>
            :picky => "=1"
            :eager => "any"
            :wrote => "zZ"
            :erase => <Icon name={icons.eraser}/>
          }
        </span>
        {tool.label}
      </button>
    }
  </div>
}
