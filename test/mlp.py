"""A second reader and renderer for the scripts, written from FORMAT.md.

A bitmap is one large integer, with a row for every 64 * ceil(width / 64) bits.
"""
import io
import struct
import zlib


class Page:
    def __init__(self, path):
        data = open(path, "rb").read()
        assert data[:4] == b"MLP1" and struct.pack("<I", zlib.crc32(data[:-4])) == data[-4:]
        self.width, self.height = struct.unpack("<HH", data[4:8])
        self.row_bytes = (self.width + 63) // 64 * 8
        self.input = io.BytesIO(data[8:-4])
        self.drawings = []  # Each has its names, and all else that the file says of it.
        self.layers = self.read_layers()
        assert self.input.read() == b""

    def read_var(self):
        byte = self.input.read(1)[0]
        return byte if byte < 128 else byte - 128 + 128 * self.read_var()

    def read_bitmap(self, tiles):
        rows = bytearray(self.row_bytes * (self.height + 63))
        number = -1
        for _ in range(self.read_var()):
            number += 1 + self.read_var()
            code = self.read_var()
            if code == 0:
                tiles.append(self.input.read(512))
            tile = tiles[code - 1]
            for y in range(64):
                at = (number // 1024 * 64 + y) * self.row_bytes + number % 1024 * 8
                rows[at:at + 8] = tile[y * 8:y * 8 + 8]
        return int.from_bytes(rows, "little")

    def read_dots(self):
        width, height = self.input.read(2)
        cell = [self.read_var() for _ in range(height)]
        lines = [sum((row >> x % width & 1) << x for x in range(self.width)) for row in cell]
        rows = [lines[y % height].to_bytes(self.row_bytes, "little") for y in range(self.height)]
        return int.from_bytes(b"".join(rows), "little")

    def read_layers(self):
        layers = []
        while kind := self.input.read(1)[0]:
            flags = self.input.read(1)[0]
            names = [self.input.read(self.read_var()).decode() for _ in range(self.read_var())]
            start = self.input.tell()
            tiles = [b"\xff" * 512]
            mask = self.read_bitmap(tiles) if flags & 1 else -1
            if kind == 1:
                body = self.read_bitmap(tiles), self.read_bitmap(tiles)
            elif kind == 2:
                is_black = self.input.read(1)[0]
                dots = self.read_dots() & self.read_bitmap(tiles)
                body = dots, dots if is_black else 0
            else:
                body = self.read_bitmap(tiles) if kind == 3 else self.read_layers()
            if kind != 4:
                self.drawings.append((names, kind, flags, self.input.getvalue()[start:self.input.tell()]))
            layers.append((kind, bool(flags & 2), mask, body))
        return layers

    def render(self, view):
        """Returns the black pixels of each row."""
        _, black = apply(self.layers, view, -1, 0)
        data = black.to_bytes(self.row_bytes * self.height, "little")
        starts = range(0, len(data), self.row_bytes)
        return [int.from_bytes(data[at:at + self.row_bytes], "little") for at in starts]


def apply(layers, view, opaque, black):
    for kind, flag, mask, body in layers:
        if kind != 4 and view == ("artwork" if flag else "lettering"):
            continue
        if kind == 3:
            after = opaque, black ^ (body & opaque)
        elif kind == 4 and not flag:
            after = apply(body, view, opaque, black)
        else:
            cover, ink = apply(body, view, 0, 0) if kind == 4 else body
            after = opaque | cover, black & ~cover | ink
        opaque = opaque & ~mask | after[0] & mask
        black = black & ~mask | after[1] & mask
    return opaque, black


def read_png(path):
    """Returns the black pixels of each row of a one-bit PNG file."""
    data, at, chunks = open(path, "rb").read(), 8, {}
    while at < len(data):
        end = at + 8 + int.from_bytes(data[at:at + 4], "big")
        assert struct.pack(">I", zlib.crc32(data[at + 4:end])) == data[end:end + 4]
        chunks[data[at + 4:at + 8]] = data[at + 8:end]
        at = end + 4
    width, _ = struct.unpack(">II", chunks[b"IHDR"][:8])
    lines, size = zlib.decompress(chunks[b"IDAT"]), 1 + (width + 7) // 8
    flipped = lines.translate(bytes(int(f"{255 - byte:08b}"[::-1], 2) for byte in range(256)))
    return [int.from_bytes(flipped[at + 1:at + size], "little") for at in range(0, len(lines), size)]
