# Reviews

## 2027-01-07, of b097072
I ran the built broker with `STET_MEMORY=1G`, which README.md says is enough for 4,096 nodes. I tried 1,500 random sessions against a separate model (odd names and bytes, each mask, `summary` with and without texts), the edges of selections and of `summary without`, eight summaries of a whole boot at once, stalled operators, floods, a shutdown during a summary, a broker piped into itself, and boots with swapped, missing and repeated lines. I found three bugs.

### Bug 1: a flood across several operators' nodes resets agents and loses their lines
Sixteen operators each watch a different node, and read as fast as they can. Each node sends a million lines of 80 bytes.

```bash
STET_MEMORY=1G tmp/main --listen 127.0.0.1:7000 --window 2s & broker=$!
sleep 1
seq -f %080.0f 1000000 > /tmp/lines
for i in {1..16}; do
  (exec 3<>/dev/tcp/127.0.0.1/7000; echo "watch n$i" >&3; timeout 45 cat <&3 > /tmp/out$i) &
done
sleep 1
for i in {1..16}; do { echo "node n$i"; cat /tmp/lines; } > /dev/tcp/127.0.0.1/7000 & done
sleep 45
for i in {1..16}; do echo "$(grep -c ^line /tmp/out$i) $(tail -1 /tmp/out$i)"; done
kill $broker
```

**Right:** each operator gets 1,000,000 lines. NOTES.md says that a flood "slows nodes down and drops nothing", and rules 2 and 3 say that I lose no line.

**Seen,** in three runs of three: the log has 16 panics, `the shared state can't grow, because the process is near its memory limit`. Ten operators get about 565,000 lines and an ordinary `end`, and no word that the rest were lost. The other six get no line, and then `error the broker is full`. With 4 GiB it passes.

- It also fails with `--window 1s`. At the default window this script passes, but agents that sent everything in one write from Python made it fail with 12 operators, and with 8 in 512 MiB.
- At the default window, 64 operators each watched a rack of 64 nodes, and each node sent 10,000 such lines. Of the 4,096 agents, 3,835 were reset.
- Bystanders are hit too, against rule 6. Twelve operators stopped reading while their own twelve nodes each sent 130 MB. A thirteenth watched only a calm node that sent ten short lines a second. That node's agent was reset after its 13th line, and its operator got 12 and no error.

### Bug 2: when some nodes restart in mid-boot, the boot is shown dozens of times
I watch `n[0001-4096]` with a window of 1h, and send `mark`. Every node prints `step 1` to `step 1000`. But for j from 1 to 90, node j first gets as far as step 10 × j, and then starts again from step 1. I send `summary`.

**Right:** about 1,900 `line` rows: up to 900 for the first tries, and then the boot once under `n[0001-4096]`. No node sent any line more than twice, and all agree on the order of the steps. SPEC.md's purpose is that an operator doesn't read the same message again for each node.

**Seen:** 9,333 rows, with `step 1` in 47 of them. When 200 nodes restart at random steps, it's 19,204 rows, with `step 1` in 97. Ten nodes that restart after step 90 × j give 3,204 rows, and n0006 to n0010 each get a copy of the boot's start to themselves. A small case: n1 to n7, where node j sends `s1` to `sj` and then `s1` to `s8`, gets 26 rows where 15 would do.

Live reports of a boot can fold as badly. I gave 1,024 nodes 1,000 steps, each with five pairs of neighboring steps swapped. Whole, that takes 2,006 rows. When each sends just 200 steps of it from a random place, as in one window of a staggered boot, it takes 9,898.

### Bug 3: `summary without` shows the noise of a node that sent nothing else, under a wrong label
This is NOTES.md's open question, and README.md describes it. But it breaks the spec as well as the ticket, so I count it.

I watch `n[1-2]` and send `mark`. n1 sends `audit: x` five times, and n2 sends `audit: x` and `up`. I send `summary without audit:`.

**Right:** `summary without 6`, and no row with `audit:`, as TICKET.md says. If such a row is kept, SPEC.md says that its range gives "exactly the watched nodes that sent that line", and that a repeat "is counted each time". Where n1 goes is the owner's choice.

**Seen:** `summary without 5`, `line 1 n1 x1 audit: x`, `line 1 n2 x1 up`, `end`. That reads as if only n1 had sent the line, and only once.

At full size, 4,096 nodes each printed just their own `eth0: hardware address`, and n0042 added `ECC error`. `summary without hardware address` gave `summary without 1`, and 4,095 rows of addresses around the error.

### For the owner to decide
- **Should a mistyped command cost the record?** `sumary`, `watch` alone and `watch n[1-2], n3` each close the connection, and a recorded boot can't be had again. README.md says that such errors close it, but a mistyped `summary with a` is only refused.
- **Should nodes that sent only noise be able to form the majority?** If n1 to n3 send only `audit: x`, and n4 and n5 boot alike, `summary without audit:` gives `different 2 n[4-5]`. A plain summary would too, but here it's for lines that I asked to leave out.
- **Should README.md's advice on memory count selections?** In 1 GiB, the 81st operator to watch 160,000 names is reset with a panic in the log and no `error`. With 250,000 names, the 53rd fails. The limits allow 256 of them.
- **Should masks see past a terminal's color codes?** With `mask name`, `Hostname set to ESC[1mn1ESC[0m` isn't masked, since the code ends in a letter. Nor is a timestamp after a color code or a CR. That's as README.md says, but each node then has a row of its own, and there's no majority to differ from.
- **Is 10 s meant to hold for names that don't form ranges?** With 4,096 names that have a UUID in them, a boot's summary is 184 MB. It took 10.8 s when a thousand nodes each missed one line, against 1.1 s for `n[0000-4095]`.

## 2027-01-07, a second review, of e04acd1
I looked where the first review didn't, again with `STET_MEMORY=1G`. I tried 600 agents with random bytes, long lines, pauses and new connections while the broker was suspended now and then. I also tried a connection for each line, a reset one, 3,000 strangers with no first line, half a command left for 70 s, odd racks files and window lengths, boots with names that have five numbers, several operators on one boot, operators who pause, and a whole cluster connecting again. I found three more bugs, which are numbered on from the first review's.

### Bug 4: on a busy broker, a node's last words come after its next boot
Each node closes its connection, sends `Kernel pan` with no newline on a second and closes it, and only then sends `Booting` on a third.

```bash
ulimit -n 6400
STET_MEMORY=1G tmp/main --listen 127.0.0.1:7000 --window 1h & broker=$!
sleep 1
port=/dev/tcp/127.0.0.1/7000
exec 3<>$port; echo 'watch n[1-1500]' >&3; head -1 <&3
for n in {1..1500}; do exec {fd}>$port; old[n]=$fd; printf "node n$n\nup\n" >&$fd; done
sleep 1; kill -STOP $broker
for n in {1..1500}; do
  fd=${old[n]}; exec {fd}>&-
  printf "node n$n\nKernel pan" > $port
  printf "node n$n\nBooting\n" > $port
done
sleep 1; kill -CONT $broker; sleep 2
kill $broker; cut -d' ' -f1,2,4- <&3
```

**Right:** `up`, `Kernel pan` and `Booting`, each under all 1,500 nodes, and nobody different. README.md says that an ended connection's lines come first "however busy the broker is. That includes an unfinished last line." It's also NOTES.md's rule 2.

**Seen,** in five runs of five: 478 to 577 nodes have `Booting` and then `Kernel pan`, as if the new boot had crashed, and they're called `different`. There's no warning.

- It doesn't need the suspension. I had 1,000 nodes do the same while two agents that nobody watched ran `yes`, and 266 to 370 were out of order in each of five runs. The system dropped no connection in those.
- With a newline after the second connection's words, every run was right. So was every suspended run with 200 nodes or fewer.

### Bug 5: when several operators watch one boot, reports stop for 30 s and the operators are cut off
Eight operators record the same 4,096 nodes, and read as fast as they can. Each node sends 1,000 lines of 80 bytes at once, as `dmesg` would.

```bash
ulimit -n 6400
STET_MEMORY=1G tmp/main --listen 127.0.0.1:7000 & broker=$!
sleep 1
for i in {1..8}; do
  (exec 3<>/dev/tcp/127.0.0.1/7000; printf 'watch n[1-4096]\nmask time,name\nmark\n' >&3
   timeout 45 cat <&3 | awk '/^line/ { n += $2 } END { print n + 0, $0 }') &
done
python3 - <<'END'
import socket, time
boot = b"".join(b"[    1.000000] step %059d\n" % i for i in range(1000))
agents = [socket.create_connection(("127.0.0.1", 7000)) for _ in range(4096)]
for n, agent in enumerate(agents, 1): agent.sendall(b"node n%d\n" % n)
time.sleep(1)
for agent in agents: agent.sendall(boot)
time.sleep(45)
END
kill $broker
```

**Right:** each operator gets 4,096,000 lines, which takes 6 s in 2 GiB. README.md allows eight records, and says that 1 GiB is enough for 4,096 nodes and this boot. NOTES.md lets an operator be cut off after 30 s without memory, but says that reports "take turns" at it, and that a flood drops nothing.

**Seen,** in five runs of five: six to eight of the operators get either no line or about 467,000, and then `error the broker is full`. Their records of the boot are lost. Unlike in bug 1, they all watch the same nodes, nothing panics, and the broker stays well under its limit: in similar runs it peaked at under 650 MB.

- With no mask and no record, five of eight operators were cut off, and one of four.
- With the nodes' starts spread over 3 s, as the ticket for summaries had them, three runs of five lost operators. In one that I measured, all eight got nothing for 31 s while the broker was idle.
- Just two operators with masks and records were both cut off, in one run of four. So was a lone operator, in one run of three, when each line was 79 bytes of FF, as from a wrong baud rate.

### Bug 6: an operator who pauses for 4 s is reset, with no flood
Sixteen operators watch `n[0001-4096]` at the default window. The agents connect, and then each sends 50 lines of 80 bytes at once, such as `n0001 line 0 ....`, and no more. That's 16 MB in all. The operators read nothing for 4 s, as with a pager, and then read everything.

**Right:** each gets 204,800 `line` rows. NOTES.md resets an operator only if its next window has been full for 5 s, or it reads nothing for 60 s. Here no window fills.

**Seen,** in three runs of three: four or five of them are reset after 1,334 rows, with no `error`. With a pause of 8 s the log said `memory is low, so a peer has 2 s to read more of a large response`, and one of twelve operators was reset too. Nobody was with eight operators, with no pause, or in 4 GiB.

### For the owner to decide
- **Should a node's new connection get a place that its dead one holds?** With README.md's `ulimit -n 6400`, I had 4,096 nodes connect again while their old connections lingered, as after a power cycle. 3,457 were turned away as `full`, and their lines were lost. The summary showed only 639 booting and called those `different`, with no word of the refusals. README.md says that a full broker turns agents away, but rule 7 says that a lingering connection doesn't keep new lines from me. More files alone wouldn't do, since the log says that the next limit is 5,461 connections.
- **Should a `mark` in mid-boot have room for the rest of it?** 4,096 nodes each sent the rest of the same 1,000 steps, from evenly spread places. That's half a boot with no line of their own, but `summary` got `error the record grew too large, and was dropped`. It follows README.md's rule, by which a line is only free in the same place.
- **Should a node that's showing progress be `silent`?** One sent a CR and `fsck 12%` or the like each second, with no newline. For all 70 s it was called silent in every report, and in the summary, just like a dead node. It had sent no line and never paused for 2 s, so that's by the rules.
