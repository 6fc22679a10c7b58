# Cluster Console Fanout

A broker that shares the console output of thousands of nodes over TCP. Each operator picks the nodes to watch. The broker folds their identical lines together under a compact range, and points out the nodes that said something different or stayed silent. It saves nothing.

## Try it
Build it with `stet build`, and then in bash:

```bash
printf 'rack1 n[001-032]\nrack2 n[033-064]\n' > /tmp/racks.txt
tmp/main --listen 127.0.0.1:7000 --racks /tmp/racks.txt --window 1s &
sleep 1

exec 3<>/dev/tcp/127.0.0.1/7000     # an operator
echo 'watch @rack[1-2]!n[010-012]' >&3
head -1 <&3

for node in n{001..063}; do         # the agents
  { echo "node $node"; echo Booting
    [ $node = n042 ] && printf 'ECC error\nECC error\n'
    echo Ready; } > /dev/tcp/127.0.0.1/7000
done
sed '/^end$/q' <&3
kill $!
```
```
listening on 127.0.0.1:7000
watching 61 n[001-009,013-064]
line 60 n[001-009,013-063] x1 Booting
line 1 n042 x2 ECC error
line 60 n[001-009,013-063] x1 Ready
different 1 n042
silent 1 n064
end
```

`--racks` is optional, and `--window` is 500ms by default. There's no sign-in or encryption, so listen only on a network that you trust. Each node takes a connection, so allow the broker that many open files.

## The protocol
Lines end with LF or CR LF. A connection's first line says what it is.

**An agent** sends `node NAME`, and all that follows is that node's console output. It gets no reply unless something is wrong or the broker is stopping. A name is 1 to 64 letters, digits, `-`, `_` or `.`.

A node may connect many times. If all of one connection's input, and its end, reach the broker's machine before the node's next connection does, its lines come first, however busy the broker is. That includes an unfinished last line. But if two connections are open at once, or the earlier one's input is still on the network, the broker can't know the order, and only each connection's own is kept. Closing a socket doesn't wait for the network. So to be sure, an agent can keep to one connection, or shut down its sending side and wait for the broker to close before it connects again.

**An operator** sends `watch SELECTION`, and may send it again to change the selection. It keeps its sending side open for as long as it wants reports.

| Selection | Nodes |
|-|-|
| `n[008-010,020]` | n008, n009, n010 and n020. The first number of a range sets its width, and n8 isn't n008 |
| `r[1-2]n[1-2]` | r1n1, r1n2, r2n1 and r2n2 |
| `@rack1`, `@rack[1-4]` | those of the racks |
| `@rack1!n[005-007],login1` | `!` removes nodes and `,` adds them, from left to right |

A line of the racks file is a rack's name and a selection, which may use the racks above it. `#` starts a comment.

An operator's window opens at the first line from a node that it watches. When the window closes, the operator gets a report, which runs from the first `line` to `end`. COUNT is the number of nodes in RANGE, and any RANGE can be used as a selection.

| The broker sends | Meaning |
|-|-|
| `watching COUNT RANGE` | The selection is in force |
| `line COUNT RANGE xN TEXT` | Each of these nodes sent TEXT, N times in a row |
| `different COUNT RANGE` | More than half of the nodes that spoke sent exactly the same lines, and these sent something else |
| `silent COUNT RANGE` | These watched nodes sent nothing in this window |
| `end` | The report is complete |
| `error REASON` | A refused selection leaves the earlier one in force. Any other error closes the connection |
| `bye` | The broker is stopping |

In TEXT, a backslash is written `\\`. Control characters other than tabs, and bytes that aren't UTF-8, are written as in `\x1b`. NOTES.md has the limits, and what happens in a flood.

## What's proved, and what isn't
**Proved,** for calls that return:
- Gathering a window's input by node, and folding the lines, each keep every node's lines in order, with every repeat and with none added. Grouping the nodes that sent the same lines between those two steps, and writing the rows afterward, are only tested.
- The silent nodes are exactly the watched ones with no input in the window.
- Nodes are called different only when more than half of those that spoke sent the same lines, and then they are exactly the others that spoke. Finding those most common lines is only tested.
- A selection holds a node exactly when the last term that mentions it adds it. Reading the terms and expanding them is only tested.
- Escaped text has no ASCII control character but the tab. Unicode's control characters are only tested.

**Checked on every call:** a range is expanded again before it's printed, and has to give exactly the nodes that it was made from. The tests also read reports with a separate expander.

**Only tested:** the order of a node's lines across its connections, which lines reach which window, how well lines fold, splitting input into lines, racks, slow operators and shutdown. test/load.py runs the built broker with 4,096 agents, the largest selection and a flood, and test/reconnect.py with agents that connect again and again.
