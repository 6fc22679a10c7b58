# Cluster Console Fanout

A broker that shares the console output of thousands of nodes over TCP. Each operator picks the nodes to watch. The broker folds their identical lines together under a compact range, and points out the nodes that said something different or stayed silent. It saves nothing.

## Try it
Build it with `stet build`, and then in bash:

```bash
printf 'rack1 n[001-032]\nrack2 n[033-064]\n' > /tmp/racks.txt
tmp/main --listen 127.0.0.1:7000 --racks /tmp/racks.txt --window 1s &
sleep 1

exec 3<>/dev/tcp/127.0.0.1/7000     # an operator
echo 'watch @rack[1-2]!n[010-012]' >&3
head -1 <&3

for node in n{001..063}; do         # the agents
  { echo "node $node"; echo Booting
    [ $node = n042 ] && printf 'ECC error\nECC error\n'
    echo Ready; } > /dev/tcp/127.0.0.1/7000
done
sed '/^end$/q' <&3
kill $!
```
```
listening on 127.0.0.1:7000
watching 61 n[001-009,013-064]
line 60 n[001-009,013-063] x1 Booting
line 1 n042 x2 ECC error
line 60 n[001-009,013-063] x1 Ready
different 1 n042
silent 1 n064
end
```

`--racks` is optional, and `--window` is 500ms by default. There's no sign-in or encryption, so listen only on a network that you trust.

Allow the broker 1.5 open files and 200 KB of memory for each connection, and no less than 512 MiB in all. For 4,096 nodes, that's `ulimit -n 6400` and 1 GiB. Large [records](#masks-and-summaries) need at least 1 GiB too, however few the nodes. A full broker turns new agents and operators away, and those agents' nodes are called silent.

- **A lingering connection counts toward memory and files** until TCP finds that it's dead, which takes 100 to 200 s. So allow for two connections a node if the whole cluster may lose power. After a power cycle, 4,096 nodes were all heard in 2 GiB, but only 1,364 in 1 GiB.
- **Very large selections need more memory,** about 14 MiB for each operator who watches 250,000 short names. In 1 GiB, the 53rd such operator is reset with no `error`, and fewer than that can take the memory that agents and reports need.
- **An operator who pauses can be reset early when memory is low,** after as little as 2 s of reading nothing of a large report.

## The protocol
Lines end with LF or CR LF. A connection's first line says what it is.

**An agent** sends `node NAME`, and all that follows is that node's console output. It gets no reply unless something is wrong or the broker is stopping. A name is 1 to 64 letters, digits, `-`, `_` or `.`.

If a line is unfinished and nothing more arrives on its connection for 2 s, what's there is passed on as a piece, which ends with a lone backslash, as in `login: \`. A piece is a line in every other way. What follows starts a new one, which is an empty line if only the newline follows. A final CR or an incomplete UTF-8 character waits for what follows. A line isn't cut if more of it has reached the broker's machine, however late the broker gets to it, and a connection's end passes on what's left with no backslash.

A node may connect many times. If all of one connection's input, and its end, reach the broker's machine before the node's next connection does, its lines come first, however busy the broker is. That includes an unfinished last line. But if two connections are open at once, or the earlier one's input is still on the network, only each connection's own order is kept. Closing a socket doesn't wait for the network. So to be sure, an agent can keep to one connection, or shut down its sending side and wait for the broker to close before it connects again.

When a node crashes in mid-line and its old connection lingers, its last words are shown after 2 s, and so before its next boot's lines. **A node that connects again within those 2 s, with its old connection still open, can still be out of order.** They count from when the broker reads the words, which is later if it's held up or is slowing that agent as they arrive.

**An operator** sends `watch SELECTION`, and may send it again to change the selection. It keeps its sending side open for as long as it wants reports.

| Selection | Nodes |
|-|-|
| `n[008-010,020]` | n008, n009, n010 and n020. The first number of a range sets its width, and n8 isn't n008 |
| `r[1-2]n[1-2]` | r1n1, r1n2, r2n1 and r2n2 |
| `@rack1`, `@rack[1-4]` | those of the racks |
| `@rack1!n[005-007],login1` | `!` removes nodes and `,` adds them, from left to right |

A line of the racks file is a rack's name and a selection, which may use the racks above it. `#` starts a comment.

An operator's window opens at the first line from a node that it watches. When the window closes, the operator gets a report, which runs from the first `line` to `end`. COUNT is the number of nodes in RANGE, and a RANGE of up to 1 MiB can be used as a selection. A report has its rows in the order below, and leaves out one that would have no nodes.

| The broker sends | Meaning |
|-|-|
| `watching COUNT RANGE` | The selection is in force |
| `line COUNT RANGE xN TEXT` | Each of these nodes sent TEXT, N times in a row |
| `different COUNT RANGE` | More than half of the nodes that spoke sent exactly the same lines, and these sent something else |
| `noise COUNT RANGE` | These sent lines, which were all left out. Only `summary without` has this row |
| `silent COUNT RANGE` | These watched nodes sent no line in this window |
| `unsure COUNT RANGE` | These have no line in this window either, but a flood may be keeping their lines waiting. They're the nodes that are being held back, or all that have no line if the window filled up |
| `end` | The report is complete |
| `masking WHAT`, `marked` | The mask is in force, or the record has begun |
| `summary` | The report that follows is of all the lines since the mark |
| `summary without N` | The same, but N lines have been [left out](#leaving-out-noise) |
| `error REASON` | A refused selection, `mask`, `mark` or `summary` changes nothing. Any other error closes the connection |
| `bye` | The broker is stopping |

Folding isn't always the shortest. But if one node's lines include every other node's, in order, a report or a summary has no more `line` rows than that node has lines. That covers a boot that some nodes begin twice. Otherwise there's no such limit: if some nodes restart and another prints a line of its own, the same step can take many rows.

In TEXT, a backslash is written `\\`. Control characters other than tabs, and bytes that aren't UTF-8, are written as in `\x1b`. NOTES.md has the limits, and what happens in a flood.

## Masks and summaries
A real boot has timestamps and host names, and its nodes start seconds apart. To read it once, mask those and ask for a summary:

```bash
tmp/main --listen 127.0.0.1:7000 --window 100ms &
sleep 1

exec 3<>/dev/tcp/127.0.0.1/7000
printf 'watch n[1-6]\nmask time,name\nmark\n' >&3
sed '/^marked$/q' <&3

for n in 1 2 3 4 5; do
  { echo "node n$n"; echo "[    0.10$n] Hostname set to n$n"
    [ $n = 4 ] && echo '[    0.731] ECC error'
    [ $n = 5 ] || echo "[    1.2$n$n] Ready"; } > /dev/tcp/127.0.0.1/7000
  sleep 0.3
done
echo summary >&3
sed -n '/^summary$/,/^end$/{p;/^end$/q;}' <&3     # This skips the five live reports.
kill $!
```
```
listening on 127.0.0.1:7000
watching 6 n[1-6]
masking time,name
marked
summary
line 5 n[1-5] x1 \{time} Hostname set to \{name}
line 1 n4 x1 \{time} ECC error
line 4 n[1-4] x1 \{time} Ready
different 2 n[4-5]
silent 1 n6
end
```

These commands need a selection in force. One that's accepted first closes and reports the open window, as `watch` does.

| Command | What it does |
|-|-|
| `mask WHAT` | Sets the mask to `time`, `name`, `time,name` or `none`, which is the default. It lasts through a new `watch` |
| `mark` | Starts a record of the watched nodes' lines, in place of any earlier one. Reports go on as usual |
| `summary` | Gives one report of all the lines since the mark, masked, as if they had come in one window. So a node that was only late isn't different, and one that stopped early is. The record goes on |
| `summary without TEXTS` | Gives that summary without the lines that contain any of the texts |

`time` shows a timestamp at the start of a line as `\{time}`. That's `[`, any spaces, digits, `.`, digits and `]`. In what's left, `name` shows the node's own name as `\{name}`, wherever it has no ASCII letter or digit directly before or after it. Both go by the bytes that the node sent, and each piece is masked alone. Folding, repeat counts and `different` go by the masked text. A node that prints `\{name}` itself is shown as `\\{name}`.

An accepted `watch` or `mask` ends the record, and so does disconnecting. Eight operators can have records at once.

**A record holds 5,000,000 lines, and has a size of at most 48 MiB.** A line adds nothing to the size if another node has sent the same masked text in the same place, such as both as their tenth line since the mark. Otherwise it adds its text's bytes and 64 more, or just 16 if it repeats its node's last line. So 4,096 nodes that print the same 1,000 lines of 80 bytes take 141 KiB, and there's room for each to have 80 lines of its own.

To leave memory for live reports, a record of over 4 MiB also has to keep the sizes of all the records within a sixteenth of the broker's memory limit, which `STET_MEMORY` or its container sets. In 1 GiB that's 64 MiB, and 6 GiB is enough for eight full records. A record that outgrows any of these limits is dropped, and `summary` is refused with that reason until the next accepted `mark`, `watch` or `mask`.

### Leaving out noise
Harmless lines can make many nodes different, or leave no majority to differ from. Say that n1 to n4 each print `Booting`, a hardware address and `Ready`, that n2 adds an `audit:` line, and that n4 has a memory error. `summary` calls nobody different, but `summary without hardware address|audit:` gets:

```
summary without 5
line 4 n[1-4] x1 Booting
line 1 n4 x1 ECC error
line 4 n[1-4] x1 Ready
different 1 n4
end
```

TEXTS is the rest of the line after `without` and one space. It has 1 to 16 texts of 1 to 200 bytes each, with `|` between them, and anything else is refused. A text is looked for in a line as a row shows it, masked and escaped, so you can copy it from a row. The row's label isn't searched. Case and spaces matter, there are no wildcards, and each piece is judged alone.

The first row says how many lines were left out, counting every node's and every repeat. Folding, repeat counts and `different` go by the lines that are left. The texts apply to that one reply, so the record and the live reports still have every line. In other ways it's like `summary`.

A node whose lines were all left out is in the row `noise COUNT RANGE`. It's never different, silent or unsure, and the majority is counted among the nodes that have lines left.

## What's proved, and what isn't
The claims about text use two short definitions that share no code with the broker. src/notation.stet says what a range or a selection means, and src/reading.stet says how a report is read.

The proofs don't rule out a panic, or running out of memory. A panic ends the connection that it happens in. If that's an agent's, the lines that it hadn't handed over are lost, and no operator is told. That a flood stays within the memory that's asked for above is only tested.

**Proved of a report's text,** given its window's lines after masking:
- Reading the `line` rows gives each node exactly the lines that it sent in the window, in order and with every repeat. Nodes that sent the same lines throughout are always in the same rows. How well other nodes' lines fold is only tested.
- Every range has only watched nodes, and COUNT is how many. This and the other points rest on the check of ranges below.
- Each watched node is in exactly one of three places: the `line` rows, `silent` or `unsure`. One with no line in the window is unsure if a flood may be holding its lines back, and is silent otherwise. Working out which may be held back is only tested, and so is the order of the kinds of row.
- A node is called different exactly when more than half of those that spoke sent the same lines, and it sent something else.
- There's one `end`, which comes last, and every other row is a `line`, `different`, `silent` or `unsure` row, whatever the nodes print.

**Proved of a summary,** given the record that it's made from:
- Reading its `line` rows gives each node exactly the lines that the record has for it, in order and with every repeat. Its ranges, its kinds of row and who is different, silent or unsure follow the rules for a report, even if nobody has spoken. That it folds as one window would is only tested.
- `summary without` gives each node exactly its recorded lines that contain none of the texts, in order and with every repeat. No `line` row's text contains any of them. A node is in `noise` exactly when it has recorded lines and none is left, and each watched node is in exactly one of the `line` rows, `noise`, `silent` or `unsure`.
- In `summary without`, N is how many recorded lines the rows don't give. The same nodes are silent or unsure as in a plain summary, and `different` goes by the lines that are left, among the nodes that have any. Reading the texts from the command, writing N in the first row and how well the rest folds are only tested.
- A record starts empty. Adding a window's lines puts exactly those after each node's earlier ones. That each reported window is added once, or else the record is dropped, is only tested.
- A record's count of lines never passes 5,000,000, nor its size 48 MiB. That both are counted rightly, and that a record within the limits is kept, is only tested.
- At most eight operators are listed as having records, and one is only refused when eight others are. That the list matches who has a record is only tested.

**Proved of the rest:**
- Lines that an agent hands over go once to the end of the window of each operator who watches that node, and to no other. Closing a window gives all of its lines in order, with the selection and the mask that they were collected under. Halving a closed window keeps its lines and their order. No operator's joining, leaving, report, new selection, mask or record changes another's window. That the connections make these calls, at the right times, and send the report is only tested.
- A selection that's accepted holds a node exactly when the last term that mentions it adds it, with leading zeros as described above. Which selections are refused, and reading the racks file, are only tested.
- The lines that an agent hands over have no ASCII control character but the tab. That they and their pieces join up to what the node sent, with nothing lost or repeated, is only tested, and so are Unicode's control characters.
- An agent hands over nothing until it has waited for its turn. It only waits for an earlier connection that's still there and may be its node's, so agents never wait for each other in a circle. That it waits for every connection that it should, and is woken afterward, is only tested.

**Checked on every call:** a range is expanded again before it's printed, and has to give exactly the nodes that it was made from, with no space or newline in it. The parser that does this is proved to follow the notation, so a wrong range can't be printed. A range that failed would end the operator's connection. That none does, and that ranges are compact, is only tested.

**Only tested:**
- Masking: that it keeps every line, what it hides, that putting that back gives what the node sent, and that nothing a node prints can pass for it. A test compares random lines with a separate model.
- The order of a node's lines across its connections. This also assumes that the system holds little more of a connection's input than the size that it gives for the socket's buffer.
- Where a pause cuts a line, when a window closes, the other limits, floods, waiting for memory, slow operators (both the 5 s and the 60 s) and shutdown.

These scripts test the built broker:

| Script | What it tries |
|-|-|
| test/load.py | 4,096 agents, 256 operators, the largest selection, a cluster that stops at its prompts, a flood and a burst that overflows a window. It reads the reports with a separate expander |
| test/reconnect.py | Agents that connect again and again |
| test/last_words.py | Nodes that close and connect again, while the broker is suspended or flooded |
| test/pauses.py | Unfinished lines, while the broker is suspended or slowing an agent |
| test/memory.py | Too little memory to make all the reports at once, a whole window's report, or a summary |
| test/floods.py | Floods in 1 GiB, on many operators' nodes, beside stalled operators, and with eight records of one boot |
| slow/any_flood.py | Floods of random shapes. It takes about five minutes, so run it by hand |
| test/boot.py | Whole boots and the largest records in 1 GiB, and the 10 s that a boot's summary may take, with its noise or without |
