// The keyboard's shortcuts for drawing.
import widgets/shortcuts { Command, Keys }
import ../rules/shade { Shade }
import ./sketchbook
import ./tools { Tool }

type Action = shade(Shade) | tool(Tool) | undo | redo | cancel

pub table of_shade(shade: Shade) -> Keys {
  :dark   => "1"
  :brown  => "2"
  :golden => "3"
  :pale   => "4"
}

pub table of_tool(tool: Tool) -> Keys {
  :line   => "l"
  :patch  => "p"
  :eraser => "e"
}

const commands: List<Command<Action>> = Shade.all.map(it => Command {
  id: Action.shade(it),
  label: it.label,
  keys: of_shade(it),
})
  + Tool.all.map(it => Command { id: Action.tool(it), label: it.label, keys: of_tool(it) })
  + [
    Command { id: Action.undo, label: "Undo", keys: "mod+z" },
    Command { id: Action.redo, label: "Redo", keys: "mod+shift+z" },
    Command { id: Action.cancel, label: "Drop this stroke", keys: "escape" },
  ]

var listener = shortcuts.Listener()

pub fn press(key: KeyEvent) {
  wanted = @listener.press(key, commands) else return
  match wanted {
    :shade(shade) => tools.choose_shade(shade)
    :tool(tool) => tools.choose_tool(tool)
    :undo => sketchbook.undo()
    :redo => sketchbook.redo()
    :cancel => tools.cancel()
  }
}
