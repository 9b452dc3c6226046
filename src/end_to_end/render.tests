// What `render` draws.
import server/scenarios { CommandResult, read_file_bytes, run_command }
import ../main { folder_state, refusal, with_files, with_page }
import ../page { View }
import ../png
import ../random_pages { random_page }
import ../sheet
import ../sketched_pages { lettered_face }

test "render draws the layers that are asked for" (seed: u32, view: View) with scenarios {
  sample = random_page(seed)
  with_page(sample, () => {
    expect run_command("render in.mlp out.png --show {view.name}") == CommandResult {}
    expect read_file_bytes("out.png") == png.encode(70, 66, sheet.render(sample, view))
  })
}

test "render saves nothing if its output's folder is missing, or its input isn't a page"
    with scenarios {
  with_files([("face.sketch", lettered_face.bytes)], () => {
    expect run_command("pack face.sketch face.mlp") == CommandResult {}
    expect run_command("reduce face.mlp light.mlp").exit_code == 0
    before = folder_state()
    expect run_command("render light.mlp missing/bare.png --show artwork")
      == refusal(3, "\"missing/bare.png\": no such file or folder")
    expect run_command("render face.sketch light.mlp")
      == refusal(1, "face.sketch: this isn't an .mlp page")
    expect folder_state() == before
  })
}
