// What the scenes that use `--data` share.
import server/scenarios { checkpoint, start }
import ./helpers { sign_in_again, with_server }

pub const saving_options: List<Text> = ["--listen", "127.0.0.1:8090", "--data", "board"]

pub fn with_data(settings: [Str] = [], scenario: fn()) {
  with_server(["--data", "board"] + settings, scenario)
}

// Starts the server on the same folder, and signs acme in again.
pub fn start_again() {
  start(saving_options)
  sign_in_again("acme")
}

// Starts the server on the same folder, and expects it to exit with this code. Returns what it
// logged.
pub fn expect_refused_start(settings: [Text], code: Int) -> Text {
  since = checkpoint()
  start(saving_options + settings)
  expect since.exit_codes() == [code]
  since.log_lines().join("\n")
}

pub fn read_data(name: Str) -> List<u8> {
  scenarios.read_file_bytes("board/{name}") else panic("there's no {name}")
}

// Each file in the data folder, by its name.
pub fn data_files() -> Map<Text, List<u8>> {
  scenarios.main_host().edit_disk(disk => {
    var files = Map<Text, List<u8>>()
    for path, contents in disk.files {
      if path.cut_text("board/").1 is some(name) { files[name] = contents }
    }

    files
  })
}
