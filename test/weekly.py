"""Makes up a page like an artist's: six masked panels, with about 500 layers in all."""
import random


def sketch(width, height, seed, is_wordy=False):
    """On a wordy page, every second layer of a figure is lettering."""
    rng = random.Random(seed)
    lines = [f"page {width} {height}"]
    across, down = width // 2, height // 3

    def oval(left, top, share):
        w, h = (rng.randint(1, size // share) for size in (across, down))
        return f"oval {left + rng.randrange(across) - w // 2} {top + rng.randrange(down) - h // 2} {w} {h}"

    def stroke(left, top):
        x, y = left + rng.randrange(across - 5), top + rng.randrange(down - 4)
        to_x, to_y = (min(at + rng.randint(-across // 4, across // 4), 65_535) for at in (x, y))
        return f"polygon {x} {y} {x + 5} {y + 4} {to_x} {to_y}"

    def drawing(name, left, top):
        kind = rng.choices(["lines", "fill", "tone", "invert"], [12, 4, 3, 1])[0]
        if kind == "lines":
            lines.append(f"paint {name}")
            lines.extend(f"black {stroke(left, top)}" for _ in range(12))
        elif kind == "fill":
            lines.extend([f"paint {name}", f"{rng.choice(['black', 'white'])} {oval(left, top, 2)}"])
        elif kind == "tone":
            cells = rng.choice(["x.../..x.", "xx..../xx..../....../...xx./...xx.", "x....../...x..."])
            lines.extend([f"tone {name} black {cells}", f"area {oval(left, top, 1)}"])
        else:
            lines.extend([f"invert {name}", f"area {oval(left, top, 1)}"])
        if rng.random() < 0.1:
            lines.append(f"mask {oval(left, top, 1)}")

    for panel in range(6):
        left, top = panel % 2 * across, panel // 2 * down
        lines.append(f"group panel{panel} {'isolated' if panel % 2 else ''}")
        lines.append(f"mask rect {left + 20} {top + 20} {across - 40} {down - 40}")
        for figure in range(7):
            lines.append(f"group figure{figure} {rng.choice(['', 'isolated'])}")
            for part in range(10):
                if is_wordy and part % 2:
                    shape = f"white {oval(left, top, 5)}" if part % 4 == 1 else f"black {stroke(left, top)}"
                    lines.extend([f"paint words{panel}.{figure}.{part} lettering", shape])
                else:
                    drawing(f"part{panel}.{figure}.{part}", left, top)
            lines.append("end")
        for balloon in range(2):
            lines.extend([f"paint balloon{balloon} lettering", f"white {oval(left, top, 2)}"])
            lines.extend([f"paint words{balloon} lettering", f"black {stroke(left, top)}"])
        lines.extend([f"invert flash{panel}", f"area {oval(left, top, 1)}"])
        drawing(f"effect{panel}", left, top)
        lines.append("end")
    return "\n".join(lines) + "\n"
