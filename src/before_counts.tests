// Starts the server on data from before captions gave counts. The build at commit 4e8f057 wrote
// that data, and gave the replies that are kept beside it. It has:
// - nurses in Perth, in the outback, whose margins are too wide, and in the Pilbara, which is thin
// - a released edition for 2026, with both limits on margins
import server/scenarios { anonymous, kill, start }
import ./scenes { drafted, with_stored }

with scenarios

const data_files = embed "../test/before-counts/data/"

// Each line is a path, a space, and what the public was given there.
const old_replies: Str = embed "../test/before-counts/replies.txt"

// Compares the replies whose paths have this start, and returns how many there are.
fn count_unchanged(prefix: Str) -> Int {
  lines = old_replies.lines().filter(line => line.starts_with(prefix))
  for line in lines {
    (path, body) = line.cut(' ')
    expect body == anonymous().get(path).body
  }

  lines.size
}

test "an edition that was released before captions gave counts replies the same, byte for byte" {
  with_stored(data_files, boss => {
    expect count_unchanged("/editions") == 12

    expect boss.post("{drafted(boss)}/release", "").status() == 200
    kill()
    start([])
    expect count_unchanged("/editions/") == 11
  })
}
