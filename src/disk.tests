import file_details
import system { FakeDisk }

test "a file that may not be read is kept as unreadable"
    with Fs, Disk, FileInfo, FileControl = FakeDisk.new() {
  Fs.files["tools/a.py"] = []
  file_details.chmod("tools/a.py", 0)
  expect Checkout.read("tools", []).project.files.get("a.py")
    is some(:unreadable("access is denied"))
}
