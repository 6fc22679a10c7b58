# Cluster Console Fanout

When four thousand nodes boot, nobody can read the same message four thousand times. This broker shows it once, under a compact range such as `n[0001-4096]`, and points out the few nodes that said something different or stayed silent.

An *agent* sends the broker one node's console output. An *operator* chooses the nodes to watch, and reads reports of what they print. Both send plain lines over TCP, so bash can be either. The broker saves nothing.

## Watch a boot
Build the broker with `stet build`, and then run this in bash. An operator watches two racks, less three nodes. One node has a memory error, and one never starts.

```bash
printf 'rack1 n[001-032]\nrack2 n[033-064]\n' > /tmp/racks.txt
tmp/main --listen 127.0.0.1:7000 --racks /tmp/racks.txt --window 1s &
sleep 1

exec 3<>/dev/tcp/127.0.0.1/7000     # an operator
echo 'watch @rack[1-2]!n[010-012]' >&3
head -1 <&3

for node in n{001..063}; do         # the agents
  { echo "node $node"; echo Booting
    [ $node = n042 ] && printf 'ECC error\nECC error\n'
    echo Ready; } > /dev/tcp/127.0.0.1/7000
done
sed '/^end$/q' <&3
exec 3>&-; kill $!; wait $!
```
```
listening on 127.0.0.1:7000
watching 61 n[001-009,013-064]
line 60 n[001-009,013-063] x1 Booting
line 1 n042 x2 ECC error
line 60 n[001-009,013-063] x1 Ready
different 1 n042
silent 1 n064
end
```

The broker collects lines for a short *window*, and then sends a report. Each row gives a number of nodes and their range. Here 60 nodes booted, n042 also printed `ECC error` twice, and nothing came from n064.

## Summarize a boot
In a real boot, lines have timestamps and host names in them, and nodes start seconds apart, so live reports fold poorly. To read the whole boot once, send `mask` to hide what differs, `mark` to start a *record* before the boot, and `summary` after it. If harmless lines get in the way, `summary without` leaves them out.

```bash
tmp/main --listen 127.0.0.1:7000 --window 100ms &
sleep 1

exec 3<>/dev/tcp/127.0.0.1/7000
printf 'watch n[1-6]\nmask time,name\nmark\n' >&3
sed '/^marked$/q' <&3

for n in 1 2 3 4 5; do
  { echo "node n$n"; echo "[    0.10$n] Hostname set to n$n"
    [ $n = 2 ] && echo '[    0.415] audit: rule loaded'
    [ $n = 4 ] && echo '[    0.731] ECC error'
    [ $n = 5 ] || echo "[    1.2$n$n] Ready"; } > /dev/tcp/127.0.0.1/7000
  sleep 0.3
done
for command in summary 'summary without audit:'; do
  echo "$command" >&3
  sed -n '/^summary/,/^end$/{p;/^end$/q;}' <&3     # This skips the live reports.
done
exec 3>&-; kill $!; wait $!
```
```
listening on 127.0.0.1:7000
watching 6 n[1-6]
masking time,name
marked
summary
line 5 n[1-5] x1 \{time} Hostname set to \{name}
line 1 n2 x1 \{time} audit: rule loaded
line 1 n4 x1 \{time} ECC error
line 4 n[1-4] x1 \{time} Ready
silent 1 n6
end
summary without 1
line 5 n[1-5] x1 \{time} Hostname set to \{name}
line 1 n4 x1 \{time} ECC error
line 4 n[1-4] x1 \{time} Ready
different 2 n[4-5]
silent 1 n6
end
```

The first summary calls nobody different, because only two of the five nodes agree. Without the audit line, three agree, and that singles out n4, which had an error, and n5, which stopped early.

## Run the broker
| Option | Meaning |
|-|-|
| `--listen HOST:PORT` | Agents and operators connect here. |
| `--racks FILE` | This optional file says which nodes are in each rack. |
| `--window DURATION` | Lines are collected for this long before they're folded. The default is 500ms. |

There's no sign-in or encryption, so anyone who can reach the port may watch, or publish under any node's name. Listen only on a network that you trust. A cluster of 4,096 nodes needs `ulimit -n 6400` and 1 GiB of memory, and [Limits](#limits) covers other sizes.

## The protocol
Lines end with LF or CR LF. A connection's first line says whether it's an operator or an agent. NOTES.md has the finer rules.

### Commands
An operator begins with `watch`, and keeps its sending side open for as long as it wants reports. A command that's accepted first closes and reports the open window.

| Command | What it does | The reply begins |
|-|-|-|
| `watch SELECTION` | It chooses the nodes, in place of any earlier selection. | `watching COUNT RANGE` |
| `mask WHAT` | It sets the mask to `time`, `name`, `time,name` or `none`, which is the default. The mask lasts through a new `watch`. | `masking WHAT` |
| `mark` | It starts a record of the watched nodes' lines, in place of any earlier one. Reports go on as usual. | `marked` |
| `summary` | It gives one report of all the lines since the mark. The record goes on. | `summary` |
| `summary without TEXTS` | It gives that report without the lines that contain any of the texts. | `summary without N` |

A refused selection, `mask`, `mark` or `summary` gets `error REASON`, and changes nothing. Any other error closes the connection. The broker sends `bye` when it's stopping.

### Selections
| Selection | Nodes |
|-|-|
| `n[008-010,020]` | n008, n009, n010 and n020. The first number of a range sets its width, and n8 isn't n008 |
| `r[1-2]n[1-2]` | r1n1, r1n2, r2n1 and r2n2 |
| `@rack1`, `@rack[1-4]` | those of the racks |
| `@rack1!n[005-007],login1` | `!` removes nodes and `,` adds them, from left to right |

A line of the racks file is a rack's name and a selection, which may use the racks above it. `#` starts a comment.

### Reports
An operator's window opens at the first line from a node that it watches, and the operator gets a report when the window closes. A report has its rows in the order below, and leaves out one that would have no nodes. COUNT is the number of nodes in RANGE, and a RANGE of up to 1 MiB can be used as a selection.

| Row | Meaning |
|-|-|
| `line COUNT RANGE xN TEXT` | Each of these nodes sent TEXT, N times in a row. Lines fold only if their texts are the same. |
| `different COUNT RANGE` | More than half of the nodes that spoke sent exactly the same lines, and these sent something else. With no such majority, nobody is different. |
| `noise COUNT RANGE` | These nodes sent lines, which were all left out. Only `summary without` has this row. |
| `silent COUNT RANGE` | These watched nodes sent no line in this window, whether or not they have ever connected. |
| `unsure COUNT RANGE` | These have no line in this window either, but a flood may be keeping their lines waiting. They're the nodes that are being held back, or all that have no line if the window filled up. |
| `end` | The report is complete. |

In TEXT, a backslash is written `\\`. Control characters other than tabs, and bytes that aren't UTF-8, are written as in `\x1b`.

### Masks
The mask `time` shows a timestamp at the start of a line as `\{time}`. A timestamp is `[`, any spaces, digits, `.`, digits and `]`. In what's left, `name` shows the node's own name as `\{name}`, wherever it has no ASCII letter or digit directly before or after it. Both go by the bytes that the node sent, and a node that prints `\{name}` itself is shown as `\\{name}`. Folding, repeat counts and `different` go by the masked text.

### Summaries
A summary shows the recorded lines, masked, as if they had come in one window. So a node that was only late isn't different, and one that stopped early is. An accepted `watch` or `mask` ends the record, and so does disconnecting.

In `summary without TEXTS`, TEXTS is the rest of the line after `without` and one space. It has `|` between the texts, as in `summary without hardware address|audit:`. A text is looked for in a line as a row shows it, masked and escaped, so you can copy it from a row. The row's label isn't searched. Case and spaces matter, and there are no wildcards.

N is how many lines were left out, counting every node's and every repeat. Folding, repeat counts and `different` go by the lines that are left. A node with none left is in the `noise` row. It's never different, silent or unsure, and doesn't count toward a majority. The texts apply to that one reply, so the record and the live reports still have every line.

### Agents
An agent sends `node NAME`, and all that follows is that node's console output. It gets no reply unless something is wrong or the broker is stopping.

If a line is unfinished and nothing more arrives on its connection for 2 s, what's there is passed on as a *piece*, which ends with a lone backslash, as in `login: \`. A piece is a line in every other way, so it's masked and searched by itself. What follows starts a new line, which is empty if only the newline follows. A final CR or an incomplete UTF-8 character waits for what follows. A line isn't cut if more of it has reached the broker's machine, however late the broker gets to it, and a connection's end passes on what's left with no backslash.

A node may connect many times. If all of one connection's input, and its end, reach the broker's machine before the node's next connection does, its lines come first, however busy the broker is. That includes an unfinished last line. If a node crashes in mid-line and its old connection lingers, its last words are shown after 2 s, and so before its next boot's lines.

## Limits

### Sizes
- A node's name is 1 to 64 letters, digits, `-`, `_` or `.`.
- A line of over 8,192 bytes is passed on in pieces. Each but the last ends with a lone backslash.
- There can be 256 operators, and eight of them can have records at once.
- A command can be 1 MiB long.
- A selection has to select some node, and may mention 250,000 names, counting those that it removes. A number in brackets can have 18 digits.
- `summary without` takes 1 to 16 texts of 1 to 200 bytes each.

### Losing a record
- **A mistyped command, such as `sumary`, closes the connection and loses the record.** So does `watch` with no selection, or with a space in it.
- **Send `mark` before the boot.** If you send it in the middle of a staggered one, the nodes' lines are at different positions, and the rest of the boot can outgrow the record.
- **A record holds 5,000,000 lines, and has a size of at most 48 MiB.** A line adds nothing to the size if another node has sent the same masked text at the same position, such as both as their tenth line since the mark. Otherwise it adds its text's bytes and 64 more, or just 16 if it repeats its node's last line. So 4,096 nodes that print the same 1,000 lines of 80 bytes take 141 KiB, and there's room for each to have 80 lines of its own.
- **Large records share a limit.** A record of over 4 MiB has to keep the sizes of all the records within a sixteenth of the broker's memory limit. In 1 GiB that's 64 MiB, and 6 GiB is enough for eight full records.

A record that outgrows a limit is dropped, and `summary` is refused with that reason until the next accepted `mark`, `watch` or `mask`.

### What reports show
- **Each window is judged alone, even if a node is only late.** If ten nodes print the same lines and two are 100 ms behind as the window closes, those two are called different, and the other eight are silent in the next report.
- **A name or a timestamp straight after a color code isn't masked.** Nor is a timestamp after a CR.
- **A node that keeps showing progress with CRs alone can be called silent,** since it hasn't ended its line or paused for 2 s.
- **Folding isn't always the shortest.** If one node's lines include every other node's, in order, a report or a summary has no more `line` rows than that node has lines. That covers a boot that some nodes begin twice. But if some nodes restart and another prints a line of its own, the same step can take many rows.
- **Names that don't form ranges are slow.** With 4,096 UUIDs, a summary took about 10 s when 1,000 nodes each missed a different line.

### Floods and slow readers
- **A flood slows nodes down, and drops nothing.** So it can make a calm node's line many seconds late.
- **An operator who falls behind is reset.** That happens if its next window has been full for 5 s and it still hasn't read the last report, or if it reads nothing of a report for 60 s. When memory is low, 2 s of reading nothing of a large report can be enough. A report that's cut off has no `end`.
- **A pause can cost an operator its connection in a single burst,** because windows fill sooner when there are many operators. In 1 GiB, eight operators who read nothing of the same 16 MB for 6 s were all reset. With six operators, none was.

### Memory and open files
- **Allow 1.5 open files and 200 KB of memory for each connection, and no less than 512 MiB in all.** Large records need at least 1 GiB, however few the nodes. `STET_MEMORY` or the broker's container sets its memory limit.
- **A full broker turns new agents and operators away,** and those agents' nodes are called silent. No room is kept for operators, so a broker that's full of agents can't be watched.
- **A lingering connection counts toward memory and files** until TCP finds that it's dead, which takes 100 to 200 s. So allow for two connections a node if the whole cluster may lose power. After a power cycle, 4,096 nodes were all heard in 2 GiB, but only 1,364 in 1 GiB.
- **Very large selections need more memory,** about 14 MiB for each operator who watches 250,000 short names. In 1 GiB, the 53rd such operator is reset with no `error`, and fewer than that can take the memory that agents and reports need.

### Order across connections
- **If two of a node's connections are open at once, only each one's own order is kept.** The same is true if the earlier one's input is still on the network, and closing a socket doesn't wait for that. To be sure, an agent can keep to one connection, or shut down its sending side and wait for the broker to close before it connects again.
- **A crashed node's last words can be out of order if it connects again within 2 s,** while its old connection is still open. The 2 s count from when the broker reads the words, which is later if it's held up or is slowing that agent as they arrive.

## What's proved
The proofs use two short definitions that share no code with the broker. src/notation.stet says what a range or a selection means, and src/reading.stet says how a report is read.

The proofs don't rule out a panic, or running out of memory. A panic ends the connection that it happens in. If that's an agent's, the lines that it hadn't handed over are lost, and no operator is told.

**Ranges are checked on every call.** A range is expanded again before it's printed, and has to give exactly the nodes that it was made from, with no space or newline in it. The parser that does this is proved to follow the notation, so a wrong range can't be printed. One that failed would end the operator's connection. What's proved of reports and summaries rests on this check.

**These are proved of a report's text,** given its window's lines after masking, and which nodes may be held back:
- Reading the `line` rows gives each node exactly the lines that it sent in the window, in order and with every repeat. Nodes that sent the same lines throughout are always in the same rows.
- Every range has only watched nodes, and COUNT is how many.
- Each watched node is in exactly one of three places: the `line` rows, `silent` or `unsure`. One with no line in the window is unsure if it may be held back, and is silent otherwise.
- A node is called different exactly when more than half of those that spoke sent the same lines, and it sent something else.
- There's one `end`, which comes last, and every other row is a `line`, `different`, `silent` or `unsure` row, whatever the nodes print.

**These are proved of a summary's text,** given its record, any texts to leave out, and which nodes may be held back:
- Reading its `line` rows gives each node exactly the lines that the record has for it, in order and with every repeat. Its ranges, its kinds of row and who is different, silent or unsure follow the rules for a report, even if nobody has spoken.
- `summary without` gives each node exactly its recorded lines that contain none of the texts, in order and with every repeat. No `line` row's text contains any of them. A node is in `noise` exactly when it has recorded lines and none is left, and each watched node is in exactly one of the `line` rows, `noise`, `silent` or `unsure`.
- `summary without` counts exactly the recorded lines that its rows don't give. The same nodes are silent or unsure as in a plain summary, and `different` goes by the lines that are left, among the nodes that have any.

**These are proved of the rest:**
- A selection that's accepted holds a node exactly when the last term that mentions it adds it, with leading zeros as described above.
- The lines that an agent hands over have no ASCII control character but the tab.
- An agent hands over nothing until it has waited for its turn. It only waits for an earlier connection that's still there and may be its node's, so agents never wait for each other in a circle.
- Lines that an agent hands over go once to the end of the window of each operator who watches that node, and to no other. Closing a window gives all of its lines in order, with the selection and the mask that they were collected under. Halving a closed window keeps its lines and their order.
- No operator's joining, leaving, report, new selection or mask changes another's window. Nor can a change to the list of who has a record, which is kept apart from the windows.
- A record starts empty, and adding a window's lines puts exactly those after each node's earlier ones. The count of lines that it keeps never passes 5,000,000, nor its size 48 MiB.
- At most eight operators are listed as having records, and one is only refused when eight others are.

## What's only tested
The broker's other rules are only tested. The timings and counts under Limits that come from trials are just measurements.

- **Ranges and selections.** Tests check that no range fails its check, that ranges are compact, which selections are refused, and how the racks file is read.
- **Reports.** Tests check how well the lines of nodes that differ fold, the order of the kinds of row, and which nodes may be held back. They also check that lines are handed over and windows closed at the right times, and that each report is sent.
- **Masks.** Tests check that masking keeps every line, what it hides, that putting that back gives what the node sent, and that nothing a node prints can pass for it. One compares random lines with a separate model.
- **Records.** Tests check that each reported window is added once, or else the record is dropped. They also check that its lines and size are counted rightly, that a record within the limits is kept, and that the list of eight matches who has one.
- **Summaries.** Tests check that a summary folds as one window would, that the texts are read from the command, and that N is written in the first row.
- **An agent's lines.** Tests check that lines and pieces join up to what the node sent, with nothing lost or repeated, where a pause cuts a line, and that Unicode's control characters are escaped.
- **Order across connections.** Tests check that an agent waits for every connection that it should, and is woken afterward. The order also assumes that the system holds little more of a connection's input than the size that it gives for the socket's buffer.
- **Load and stopping.** Tests check that a flood loses nothing and stays within the memory that's asked for above. They also check waiting for memory, slow operators (both the 5 s and the 60 s), the sizes and shutdown.

These scripts test the built broker, and read its reports with an expander of their own.

| Script | What it tries |
|-|-|
| test/load.py | 4,096 agents, 256 operators, the largest selection, a cluster that stops at its prompts, a flood and a burst that overflows a window |
| test/reconnect.py | Agents that connect again and again |
| test/last_words.py | Nodes that close and connect again, while the broker is suspended or flooded |
| test/pauses.py | Unfinished lines, while the broker is suspended or slowing an agent |
| test/memory.py | Too little memory to make all the reports at once, a whole window's report, or a summary |
| test/floods.py | Floods in 1 GiB, on many operators' nodes, beside stalled operators, and with eight records of one boot |
| slow/any_flood.py | Floods of random shapes. It takes about five minutes, so run it by hand |
| test/boot.py | Whole boots and the largest records in 1 GiB, and the 10 s that a boot's summary may take, with its noise or without |
