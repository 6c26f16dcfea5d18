# Reviews

## 2027-01-09, at 30e1a0a
Two bugs, and no wrong order, list, chain or clash.

### What I tried
All of it went through programs that add the package as the README says.
- 20,000 random graphs of up to eight nodes, with repeated pairs, known directions, and tied and extreme sizes. `find_orderings_by_size` agreed each time with a separate model that tries every order.
- Each kind of refusal, with the largest and smallest Ints, and graphs of no nodes and of one.
- Times for 13 shapes of graph, numbered in sequence and at random, with up to a million nodes or 4.5 million pairs. Two lists for 10,000 nodes, on four graphs.
- Folder trees with their true sizes, and the README's loop of look-ups.
- Running the README's examples, and releasing programs that make each of the six calls.

### Bug 1: a program that uses known directions or sizes can't be released
**Input.** With this package in DIR, run `stet new app tool`. In app, remove test/ and the files in src/, run `stet add DIR local/hiddenorder`, write this as src/main.stet, and run `stet release`:

```stet
import local/hiddenorder { Graph }

fn main() {
  folders = Graph.new(5, [(0, 1), (0, 2), (0, 3), (0, 4), (1, 3), (1, 4)])
  if hiddenorder.orient_by_size(folders, [], [90, 50, 30, 20, 10]) is :transitive(order, certainty) {
    Console.print("{order.arcs()}")
    Console.print("{certainty.settled_arcs()} {certainty.free_choices}")
  }
}
```

**The right answer** is a released program. SPEC.md asks for "a package that other programs import", and this is the README's own example, with no claim or `must` line. The README also says that a caller's `claim never panics`, `claim terminates` and `must only panic explicitly` work.

**What it did.** It exited with 1 after 26 s, and built nothing:

    release: FAILED: the claim at deps/local.hiddenorder/core/clash.stet:10 isn't proved.

It says that the search reached its limit at three steps in core/proofs/: completion.stet:182, completion.stet:245 and certainty.stet:251. That happens with an empty STET_CACHE too. `orient_with`, `find_orderings_with` and `find_orderings_by_size` fail in the same way, and adding those claims or that `must` line doesn't help. Programs that call only `orient` or `find_orderings` are released. `stet run` and `stet build` work, so a user first finds out when they ship.

### Bug 2: the numbering can make a graph take 100 times as long
**Input.** 192,000 nodes, of which 3,000 are all paired with each other (4,498,500 pairs), and the rest have no pairs. No known directions, and random sizes. Only the numbers of those 3,000 differ:

| Their numbers | `orient` | `orient_with` | `orient_by_size` |
|-|-|-|-|
| 0 to 2,999 | 0.45 s | 0.87 s | 0.96 s |
| drawn at random | 45 s | 86 s | 122 s |
| 0, 64, 128 and so on | 50 s | 97 s | 123 s |

**The right answer** is about a second in each row. It's the same graph, and the README said that "the numbering makes little difference to the time for a graph with many triangles". Scattered numbers are what a user gets by numbering things by name or by arrival.

**What it did** is in the table: up to two minutes. The time still grows with the triangles, so rule 9 in NOTES.md can be read as allowing it.

### For the owner to decide
- **A tie can turn true sizes upside down.** Folder 0 holds a 10-byte file 1 and an empty file 2: pairs 0–1 and 0–2, with sizes 10, 10, 0. The answer is 0->1, 0->2, which puts 10 bytes inside 0, though the true order 1->0, 2->0 never goes from larger to smaller. Each of those two breaks one sentence of the ticket, so this is the open question in NOTES.md. But it doesn't take odd sizes, only an empty file and holders that are numbered first. In six such random trees of 3,000, with a tenth of the files empty, 55 to 164 arcs went from larger to smaller. With one full and one empty entry at the top, 2,998 did. With holders numbered last, every arc was right. Nothing in the answer flags these arcs. Should a tie give way to a real difference in size?
- **The README's loop of look-ups can ask about every pair.** For 200 things in one ranking, numbered in that order, it asked about all 19,900 pairs, where 199 would settle it. Each look-up is a whole call, so that took 23 s, against 1.3 s for 100 things. Is a better next question wanted?
- **Two of the README's timings are a little low.** A clash took up to 4.3 times as long as `orient`, where it says about twice. Two lists for a path of 10,000 nodes, numbered at random, took 76 s, where it says 20 to 60.

## 2027-01-09, at 0d8cfda
No new bug. The code hasn't changed since the review above, so both of its bugs are still open.

### What I tried
I looked at what isn't proved, and at the ways of using the package that the review above left out.
- 4,000 orders of up to 45 nodes, built from a known answer by nesting small orders, and numbered at random among as many as 20,000. With tied sizes and some wrong directions, they agreed with a separate model of the README's steps, called from Python. Each of the 1,175 clashes named a wrong direction, and kept within the README's limit on its size.
- The look-up loop, on 1,000 of those. It ended on the true order, and asked about the same edges with sizes as without. The README's way round ties worked on all 4,000.
- Times for 15 dense shapes in four numberings, and five sparse ones in three, each with six patterns of sizes and with few or all directions known. No pattern of sizes cost much more than none. Nine runs for two lists at 10,000 nodes took at most 2 GB.
- A caller's `claim never panics` and `claim terminates` around the methods that read or check an answer. They're proved.
- The checkers with empty chains and the largest and smallest Ints, telling the refusals apart by type, one graph shared by several tasks, and both demos.
- The package's tests as JavaScript and as Wasm, which pass, and its own `stet release` and `stet publish`.

### More on bug 1: proving the package first hides it
I used that bug's program, starting each row with an empty STET_CACHE:

| Run first | The caller's `stet release` |
|-|-|
| nothing | fails |
| `stet prove` in this package | passes |
| `stet prove deps` in the caller | passes |
| a release that fails, and then `stet prove deps` | still fails |

So **check a fix with an empty cache**, or it will seem to work whatever it does. A user can get round the bug by running `stet prove deps` before their first release. The proofs/found/ that they then get doesn't carry that over to an empty cache.

The same failure stops the caller's `stet prove`, and `stet release --lib python` for a library that calls the package. The README names only `stet release`. This package's own `stet release` passes. So does `stet publish`, though it reports `malformed-claim` at core/clash.stet:10 and core/guided.stet:144 when it tries the claims for an importer.

### For the owner to decide
- **One wrong size can turn a whole tree's top upside down.** Folder 0 holds files 1, 2 and 3, and file 1 grew after the folder was measured: pairs 0–1, 0–2 and 0–3, with sizes 50, 60, 10, 10. The answer is 0->1, 0->2, 0->3. In each of four random trees of 3,000, making node 1 larger than the top sent 2,998 arcs from larger to smaller, where the true order has just one. This is the open question in NOTES.md, but there's no tie here, so letting ties give way wouldn't help. Should most of the arcs outweigh the first one?
- **One false pair in a tree rarely gives a contradiction.** It turns a branch over instead, even with true sizes. Take pairs 0–1, 0–2, 0–3, 0–4, 1–3 and 2–4, with sizes 90, 40, 40, 10, 10. Adding 3–4 changes 4->2 to 2->4. In those four trees, none of 160 random false pairs gave a contradiction, and they typically sent 650 to 1,000 arcs from larger to smaller. The spec allows it, since the pairs do have an order. In both cases, only comparing each arc with the sizes shows the trouble. Should the answer list the arcs that go against them?
- **A clash can be far longer than it needs to be,** which the README says only of contradictions. With 1,000 nodes all paired, know each i->i+1, and 0->2, 1->999 and 999->0. The clash has 999 chains, though 0->1, 1->999 and 999->0 make one of three. I had to build that case: in the trees, one wrong direction among 300 gave at most four arcs.
- **Another timing is low.** Pair 10,000 nodes whenever their ranks differ by more than three, and number them at random. `find_orderings_by_size` took 131 s with random sizes, where the README's table has 30 to 60 for its own shapes. Numbered by rank, it took 63 s.
