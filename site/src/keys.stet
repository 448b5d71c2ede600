// The keyboard shortcuts that work anywhere on the page.
import widgets/shortcuts { Command }
import ./state/gesture
import ./state/saved
import ./state/tools { Tool }

type Shortcut = undo | redo | tool(Tool)

const commands = list_commands()

var listener = shortcuts.Listener()

fn list_commands() -> List<Command<Shortcut>> {
  var listed = Tool.all.map(tool => Command {
    id: Shortcut.tool(tool),
    label: tool.label,
    keys: "{Int(tool) + 1}",
  })

  listed.push(Command { id: :undo, label: "Undo", keys: "mod+z" })
  listed.push(Command { id: :redo, label: "Redo", keys: "mod+shift+z" })
  listed
}

pub fn press(key: KeyEvent) {
  shortcut = @listener.press(key, commands) else return
  gesture.cancel()
  match shortcut {
    :undo => saved.step_back()
    :redo => saved.step_forward()
    :tool(tool) => gesture.change_tool(tool)
  }
}

pub view ShortcutList() { <shortcuts.Sheet commands={commands}/> }
