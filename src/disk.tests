import file_details
import system { FakeDisk }

test "a file that may not be read is kept as unreadable"
    with Fs, Disk, FileInfo, FileControl = FakeDisk.new() {
  Fs.files["tools/a.py"] = []
  file_details.chmod("tools/a.py", 0)
  expect Checkout.read("tools", []).project.files.get("a.py")
    is some(:unreadable("access is denied"))
}

test "a folder that may not be opened is kept as unreadable only if it's excluded"
    with Fs, Disk, FileInfo, FileControl = FakeDisk.new() {
  Fs.files["tools/old/data/a.py"] = []
  Fs.files["tools/older/a.py"] = []
  file_details.chmod("tools/old/data", each(0, 0o100, 0o400))
  expect Checkout.read("tools", [], ["tools/old"]).project.files.get("old/data/__init__.py")
    is some(:unreadable("access is denied"))
  expect Checkout.read("tools", [], ["tools/older"]) fails io.Error { reason: :denied, .. }
}
