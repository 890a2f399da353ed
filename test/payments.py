"""Writes the listing of a large payment module, for examples/payment.table.

    python3 test/payments.py FUNCTIONS [SEED [FLAGS]] > tmp/payments.listing

270,000 functions come to about ten million instructions. One export in a hundred has a bug.
If FLAGS is 1, its loops count, and nine exports in ten are only correct if flags are followed.
"""
import random
import sys

IMPORTS = """import open() -> handle
import validate(h0)
import screen(h0)
import authorize(h0, n0)
import hold(h0)
import release(h0)
import capture(h0, n0)
import amount(h0) -> number
import annotate(h0, n0)
import finish(h0)
import abandon(h0)
import charge(n0)
import rate(n0, n1) -> number
import archive(h0)
"""
LAYERS = 25
STAGES = ["validate({})", "screen({})", "authorize({}, n1)", "capture({}, n2)"]
BUGS = ["leak", "double finish", "use after closing", "unchecked"]
VERBS = ["audit", "price", "route", "convert", "tally", "review_limits", "notify", "apply_fees"]
FLAG_HELPERS = [
    ("attempt_{}(h0) -> number", "annotate(h0, n0) catch no;n0 = 200;return n0;no:;abandon(h0);n0 = 402;return n0"),
    ("drop_if_{}(h0, n0)", "unless n40 goto done;abandon(h0);done:;return"),
]


class Body:
    """The lines of one function."""

    def __init__(self, module, heading):
        self.rng, self.counts, self.lines, self.labels = module.rng, module.has_flags, [heading], 0

    def size(self):
        return len(self.lines) - 1 - self.labels

    def add(self, *instructions):
        self.lines += ["  " + instruction for instruction in instructions]

    def label(self, word):
        self.labels += 1
        return f"{word}{self.labels}"

    def place(self, label):
        self.lines.append(label + ":")

    def number(self):
        return f"n{int(self.rng.random() ** 2 * 24)}"

    def arithmetic(self):
        rng, n = self.rng, self.number
        for _ in range(rng.randint(1, 4)):
            roll = rng.random()
            if roll < 0.55:
                self.add(f"{n()} = {n()} {rng.choice(['+', '-', '*', '<', '=='])} {n()}")
            elif roll < 0.8:
                self.add(f"{n()} = {int(10 ** (rng.random() * 5)) - 3}")
            elif roll < 0.87:
                self.add(f"{n()} = {n()}")
            elif roll < 0.94:
                self.add(f"{n()} = load {n()}")
            else:
                self.add(f"store {n()}, {n()}" + ("  # for the ledger" if roll > 0.99 else ""))

    def work(self, size, action):
        """Fills the body up to `size` with arithmetic, branches, loops and calls of `action`."""
        while self.size() < size:
            roll = self.rng.random()
            inner = min(size, self.size() + self.rng.randint(2, 8))
            if roll < 0.45:
                self.arithmetic()
            elif roll < 0.78:
                action()
            elif roll < 0.94:
                skip = self.label("skip")
                self.add(f"{self.rng.choice(['if', 'unless'])} {self.number()} goto {skip}")
                self.work(inner, action)
                self.place(skip)
            else:
                again = self.label("again")
                self.place(again)
                self.work(inner, action)
                tested = self.number()
                if self.counts:
                    self.add("n31 = 1", "n30 = n30 + n31", f"n31 = n30 < {tested}")
                self.add(f"if {'n31' if self.counts else tested} goto {again}")


class Module:
    def __init__(self, functions, seed=1, has_flags=False):
        self.rng, self.has_flags = random.Random(seed), has_flags
        self.width = max(10, functions * 3 // 10 // LAYERS // 10 * 10)  # helpers in each layer
        self.specialists = max(1, functions // 100)  # helpers that open, and so on, of each kind
        self.exports = max(1, functions - self.width * LAYERS - 4 * self.specialists)
        self.planted = dict.fromkeys(BUGS, 0)

    def size(self):
        if self.rng.random() < 0.0004:
            return self.rng.randint(2000, 6000)
        return min(180, 8 + int(self.rng.expovariate(1 / 22)))

    def specialist(self, kind):
        return f"{kind}_{self.rng.randrange(self.specialists)}"

    def helper_call(self, layer, index, handles, number):
        """Every tenth helper takes two handles."""
        arguments = [self.rng.choice(handles) for _ in range(2 if index % 10 == 9 else 1)]
        return f"{VERBS[index % len(VERBS)]}_{layer}_{index}({', '.join(arguments)}, {number})"

    def use(self, body, handles, layers, catch):
        """Reads a request, calls the host, or lends a request to a helper in one of `layers`."""
        rng, roll = self.rng, self.rng.random()
        if roll < 0.55 and layers:
            call = self.helper_call(rng.choice(layers), rng.randrange(self.width), handles, body.number())
            body.add(call + catch)
        elif roll < 0.75:
            body.add(f"{body.number()} = amount({rng.choice(handles)})")
        elif roll < 0.85:
            body.add(f"annotate({rng.choice(handles)}, {body.number()}){catch}")
        elif roll < 0.93:
            body.add(f"charge({body.number()}){catch}")
        else:
            body.add(f"{body.number()} = rate({body.number()}, {body.number()}){catch}")

    def helper(self, layer, index):
        rng = self.rng
        parameters = ["h0", "h1"] if index % 10 == 9 else ["h0"]
        body = Body(self, f"function {VERBS[index % len(VERBS)]}_{layer}_{index}({', '.join(parameters)}, n0)")
        handles = list(parameters)
        if rng.random() < 0.4:
            body.add("h2 = h0")
            handles.append("h2")
        catch = " catch failed" if rng.random() < 0.4 else ""
        below = range(layer + 1, min(layer + 2, LAYERS))
        size = self.size()
        body.work(size // 2, lambda: self.use(body, handles, below, catch))

        # Of each 200 helpers, two call each other and four call themselves.
        partner = index ^ 1 if index % 200 < 2 else index if index % 50 == 5 else None
        if partner is not None:
            done = body.label("done")
            count_down = ["n31 = 1", "n0 = n0 - n31"] if self.has_flags else []
            body.add(*count_down, f"unless n0 goto {done}")
            body.add(self.helper_call(layer, partner, handles, "n0") + catch)
            body.place(done)
        body.work(size, lambda: self.use(body, handles, below, catch))
        body.add("return")
        if catch:
            body.place("failed")
            body.arithmetic()
            body.add(rng.choice(["fail", "fail", "return"]))
        return body

    def specialist_bodies(self, index):
        for heading, ending in [
            ("begin_{}(n0) -> handle", "h0 = open();annotate(h0, n0) catch undo;return h0;undo:;abandon(h0);fail"),
            ("approve_{}(h0)", ";".join(stage.format("h0") for stage in STAGES[:3]) + ";return"),
            ("settle_{}(h0)", "n1 = amount(h0);finish(h0);return"),
            ("cancel_{}(h0)", "unless h0 goto done;abandon(h0);done:;return"),
        ] + (FLAG_HELPERS if self.has_flags else []):
            body = Body(self, "function " + heading.format(index))
            if "n40" in ending:
                body.add("n40 = n0")
            body.work(self.rng.randint(7, 25), body.arithmetic)
            body.lines += [line if line.endswith(":") else "  " + line for line in ending.split(";")]
            yield body

    def close(self, handle, direct, helper):
        return f"{direct if self.rng.random() < 0.5 else self.specialist(helper)}({handle})"

    def use_flag(self, body):
        """May abandon h0, and then goes to `dropped` just if it has."""
        roll = self.rng.random()
        if roll < 0.4:
            body.add(f"n40 = {self.specialist('attempt')}(h0)", "n41 = 402", "n40 = n40 == n41")
        elif roll < 0.7:
            body.add("n40 = 1", "charge(n0) catch decided", "n40 = 0")
            body.lines.append("decided:")
            body.add(f"{self.specialist('drop_if')}(h0, n40)")
        else:
            body.add("n40 = amount(h0)", "unless n40 goto decided", "abandon(h0)")
            body.lines.append("decided:")
        body.arithmetic()
        body.add("if n40 goto dropped")

    def export(self, index):
        rng = self.rng
        body = Body(self, f"export payment_{index}(n0, n1)")
        requests = [f"h{slot}" for slot in range(rng.choice([1, 1, 2, 2, 3]))]
        handles, steps = list(requests), []
        for slot, request in enumerate(requests):
            opener = "open()" if rng.random() < 0.7 else f"{self.specialist('begin')}(n0) catch undo"
            body.add(f"{request} = {opener}")
            if rng.random() < 0.5:
                body.add(f"h{slot + 3} = {request}")
                request = f"h{slot + 3}"
                handles.append(request)
            stages = STAGES if rng.random() < 0.5 else [self.specialist("approve") + "({})", STAGES[3]]
            steps += [stage.format(request) + " catch undo" for stage in stages]

        size = self.size()
        for done, step in enumerate(steps):
            body.work(size * (done + 1) // len(steps), lambda: self.use(body, handles, range(LAYERS), " catch undo"))
            if step.startswith("capture") and rng.random() < 0.1:
                body.add(f"hold({step[8:10]})", f"release({step[8:10]})")
            body.add(step)

        if self.has_flags and rng.random() < 0.9:
            self.use_flag(body)
        bug = rng.choice(BUGS) if rng.random() < 0.01 else None
        if bug:
            self.planted[bug] += 1
        body.add(*{
            None: [self.close("h0", "finish", "settle")],
            "leak": [],
            "double finish": [self.close("h0", "finish", "settle"), self.close("h0", "finish", "cancel")],
            "use after closing": [self.close("h0", "finish", "settle"), "n1 = amount(h0)"],
            "unchecked": [rng.choice(["store n1, h0", "archive(h0) catch undo"])],
        }[bug])
        body.add(*[self.close(request, "finish", "settle") for request in requests[1:]], "return")
        body.place("undo")
        body.add(*[f"{self.specialist('cancel')}({request})" for request in requests], "fail")
        if self.has_flags:
            body.lines.insert(-len(requests), "dropped:")
        return body

    def bodies(self):
        for index in range(self.exports):
            yield self.export(index)
        for index in range(self.specialists):
            yield from self.specialist_bodies(index)
        for layer in range(LAYERS):
            for index in range(self.width):
                yield self.helper(layer, index)

    def write(self, out):
        out.write(IMPORTS)
        for body in self.bodies():
            out.write("\n" + "\n".join(body.lines) + "\n")


if __name__ == "__main__":
    Module(*map(int, sys.argv[1:])).write(sys.stdout)
