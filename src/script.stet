// Writes the bash script that makes a folder of links. Names and paths only reach it as quoted
// arguments of the functions in script_start.bash.
import ./pinning { Step }
import ./quoting { quote }

const start: [u8] = embed "script_start.bash"

// `folder` has to be a real path, since the script stops if it finds a link on the way.
pub fn write(folder: Str, steps: [(Text, Step)]) -> Text {
  var text = "{start.utf8_lossy()}\nenter_folder {quote(folder)}\n"
  for (name, step) in steps {
    text.add(match step {
      :link(path) | :keep(path) | :relink(path) => "put_link {quote(name)} {quote(path)}\n"
      :remove => "remove_link {quote(name)}\n"
      :skip => ""
    })
  }

  text + "expect_count {steps.count(((_, step)) => step is :link(_) | :keep(_) | :relink(_))}\n"
}
