# Notes

## Open questions
- **What is "something different"?** The spec doesn't say. Here, if more than half of the nodes that spoke in a window sent exactly the same lines, the others that spoke are different. If there's no such majority, as when each node prints its own address, nobody is pointed out, and only the labels show who said what.
- **How long is a node quiet before it has "stayed silent"?** Here it's one window in which another watched node spoke. A node that has never connected is silent too.
- **Who may publish or watch?** The spec has no accounts, so anyone who can reach the port may, under any node's name.

## Rules that must always hold
1. Expanding a printed range gives exactly the nodes that I watch and that sent that line, with their leading zeros.
2. I read each node's lines in the order in which it sent them.
3. A line that a node repeats is counted each time. While I'm connected, I miss no line of a node that I watch.
4. A node is called silent exactly when I watch it and it sent nothing in the window. It's called different only when it departs from what most nodes said.
5. Nothing that a node prints can pass for the broker's own words, or control my terminal.
6. Another operator who stops reading doesn't stop my reports.
