# Notes

## Rules that must always hold
"I" is an operator.

1. Expanding a printed range gives exactly the nodes that I watch and that sent that line, with their leading zeros. Under a mask, they're those whose line gives that text.
2. While I'm connected, I lose no line of a node that I watch. I read its lines in the order in which it sent them, with every repeat and any unfinished last words, also across connections that follow one another. Joining a connection's pieces gives exactly what it sent, with nothing shown twice, wherever the pauses fall. If I read promptly, and the broker has the memory that README.md asks for, a flood or another operator never costs me a line or my connection.
3. In every report, each node that I watch is in exactly one place: the `line` rows, `silent`, `unsure` or, in `summary without`, `noise`. It's silent exactly when it sent no line in the window, or for a summary since the mark, unless a flood may be holding its lines back, and then it's unsure. It's called different only when it departs from what most nodes said.
4. Nothing that a node prints can pass for the broker's own words, `\{name}` and `\{time}` included, or control my terminal.
5. Putting a node's name back for `\{name}`, and its timestamp for `\{time}`, gives exactly what it sent.
6. Another operator's masks and records change no text that I read. One who stops reading doesn't stop my reports, though in a flood it can delay the nodes that we both watch by 5 s.
7. While the broker has room for another connection, one that lingers, or never sends its first line, doesn't keep a node's new lines from me.
8. A summary gives each node exactly the lines that my reports have given it since the mark, in order and with every repeat. Only `summary without` leaves any out. It leaves out exactly those that contain one of its texts, and N counts them all. That's for one reply, so my record, my live reports and my next plain `summary` still have every line.
9. Keeping a record never makes an agent wait for room, and never changes a live report.

## Other rules
- An operator sees no lines from before its `watch`. A window with no lines gives no report.
- A CR that's a connection's last byte ends a line, as CR LF does. So `abc` and CR, a pause and then a close give `abc\` and an empty line.
- Each node's order is kept, but the rows don't show which of two nodes spoke first. If nodes disagree about the order, a line may take more than one row.
- An operator's end of input, a line that isn't a command and a shutdown each close the open window early and report it. Lines that the broker reads after a shutdown has done that aren't reported. Nor is what's still held of an unfinished line, or a report that it can't deliver in about 4 s.
- An earlier connection that's still open, and has unread input that may be the same node's, delays a new one's first lines until that has been read. If it keeps sending, that's as much as its socket's buffer holds, and 256 KiB more. One whose piece is overdue delays them until it has been passed on.
- If the broker is full while some connections are waiting for earlier ones, new clients wait to be accepted and aren't turned away. A shutdown drops those.
- A piece that's held back in a flood isn't cut until there's room for it, so if the rest of its line or the connection's end has come by then, there's no cut.
- Agents and operators may be quiet for any length of time once they have sent their first line.
- A window's size is its lines' bytes, and 64 more for each line. If names are masked, it also counts what `\{name}` would add wherever a line has its node's name.
- All open windows and unsent reports share a fifth of the broker's memory limit. A line takes room for each operator who watches it, and each read from an agent takes 128 bytes more.
- A window is full at 64 MiB, or as soon as it's as large as what's left of that room, but never below 256 KiB. In 1 GiB, a lone operator's flood gets 64 MiB, sixteen operators' get 6 to 12 MiB each, and 256 operators' get 400 to 800 KiB each, even if they watch the same nodes.
- A full window closes early. Until its operator has taken it, the agents of its nodes are slowed down, and lose nothing.
- Making a report takes memory. A window that gets none for 2 s is reported in smaller parts, each as if it had filled up. If a part of 256 KiB, or of one read, gets none for 30 s, its operator is told that the broker is full and is disconnected. That takes less memory than README.md asks for.
- `mask` with no word or with several is refused, and so is `mark` with any, or `summary` with anything but `without TEXTS`. The connection stays open.
- A connection whose first line is `mask`, `mark` or `summary` is an operator's. The command is refused, since there's no selection, and the connection stays open and has one of the 256 places.
- The texts of `summary without` are measured and compared as the bytes that I sent, even if they aren't UTF-8. A text may match part of an escape or of a mask, so `name` matches `\{name}`.
- Making a summary delays my next report, whose window stays open until the summary has been sent. If a flood fills that window meanwhile, its agents are slowed.
- Large records share the limit in README.md. The one that gives way is the next of over 4 MiB to have lines added, so another operator's record can cause mine to be dropped.
- A record that has been dropped for its size isn't one of the eight.
- A summary calls a node unsure just as a report of the window that it closes would, even if that window has no lines. A flood that's over makes nobody unsure.
- A summary that gets no memory for 2 s takes what it needs from the room for windows, which then fill sooner. After 30 s it's refused, and the record is kept, though the open window may have been reported. It has a report's limits on a slow reader.
- The racks file is read once, at the start. A mistake in it stops the broker with exit code 2, and a file that's missing or isn't UTF-8 stops it with 1.
