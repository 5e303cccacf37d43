#!/usr/bin/env python3
"""Edits a whole data hall with the built program: 1,000 full racks of the greatest height, with the
longest labels on their fronts, and a catalog of 50,000 models that has since revised those fronts."""
import fcntl, json, os, pty, select, struct, subprocess, termios, time


def label(name, unit):
    return f"{name}-u{unit}".rjust(40, "x")


def device(name, unit, mount):
    entry = {"bottom_unit": unit, "model": f"Box {mount}", "height_u": 1, "depth_mm": 400, "mount": mount}
    return {**entry, "label": label(name, unit)} if mount == "front" else entry


def rack(name, units):
    """Returns a rack that's full on both sides, apart from its top unit."""
    devices = [device(name, unit, mount) for unit in range(1, units) for mount in ("front", "rear")]
    return {"name": name, "units": units, "depth_mm": 1000, "devices": devices}


with open("catalog.csv", "w") as catalog:
    catalog.write("model,height_u,depth_mm,mount\n")
    catalog.writelines(f"Model {number},1,500,rear\n" for number in range(50_000))
    catalog.write("Box front,1,450,front\nBox rear,1,400,rear\n")
with open("plan.json", "w") as plan:
    json.dump({"racks": [rack("Tower", 100)] + [rack(f"R{n}", 100) for n in range(1000)]}, plan)

terminal, device_end = pty.openpty()
fcntl.ioctl(terminal, termios.TIOCSWINSZ, struct.pack("HHHH", 24, 80, 0, 0))
editor = subprocess.Popen(
    [os.environ["PROGRAM"], "catalog.csv", "plan.json"],
    stdin=device_end, stdout=device_end, stderr=device_end, start_new_session=True,
    preexec_fn=lambda: fcntl.ioctl(0, termios.TIOCSCTTY, 0))


def press(keys, word):
    """Types the keys, and waits for the program to draw the word."""
    started, output = time.monotonic(), b""
    os.write(terminal, keys.encode())
    while word.encode() not in output:
        assert select.select([terminal], [], [], 60)[0], f"{word} wasn't shown"
        output += os.read(terminal, 65536)
    print(f"{keys!r}: {time.monotonic() - started:.2f} s")


def write_as_someone_else():
    with open("plan.json", "a") as plan:
        plan.write("\n")


try:
    press("", "99099.")  # This many devices differ.
    press("m", "Catalog")
    press("odel 49999\r\r", "[unsaved]")
    press("\x14spare\r", "[spare]")
    press("\x06", "Find")
    press("r999-u7\r", "R999:")
    press("\x05-b\t\t799\r", "together.")
    press("\x15800\r", "R999-b:")
    press("\x0eNew\r", "empty,")
    press("model 7\r\x14" + "1" * 37 + "001\t100\r", "100]")
    write_as_someone_else()
    press("\x13", "changed")
    write_as_someone_else()
    press("\x12", "again.")
    press("\x12", "Saved.")

    # These keys wait for a save, and the Esc among them cancels the device in hand.
    press("box front\r\x13\x1bz\r\r", "Nothing")
    press("\x11", "\x1b[?1049l")  # This leaves the full screen.
    assert editor.wait(60) == 0
finally:
    editor.kill()

with open("plan.json") as plan:
    racks = json.load(plan)["racks"]
assert len(racks) == 1002
assert racks[0]["elevation"][0] == {"unit": 100, "rear": "Model 49999", "rear_label": "spare"}
assert (racks[1000]["name"], racks[1000]["depth_mm"], len(racks[1000]["devices"])) == ("R999-b", 800, 198)
assert racks[1000]["elevation"][-1] == {
    "unit": 1, "front": "Box front", "rear": "Box rear", "front_label": label("R999", 1)}
assert [entry["label"] for entry in racks[1001]["devices"]] == [
    f"{'1' * 37}{number:03}" for number in range(100, 0, -1)]
