"""The ways in which a script's nodes send their output."""
import contextlib
import selectors
import socket

from .broker import connect


def say(node, output):
    """Connects, writes and closes, as a boot script does."""
    with connect(f"node {node}") as agent:
        agent.sendall(output.encode())


def say_and_wait(node, output):
    """Returns once the broker has read this connection of the node's, and those before it."""
    with connect(f"node {node}") as agent:
        agent.sendall(output.encode())
        agent.shutdown(socket.SHUT_WR)
        assert agent.recv(1) == b""


def send_all(outputs):
    """Every node sends its output as fast as it can. Fails if an agent is reset."""
    with selectors.DefaultSelector() as selector, contextlib.ExitStack() as stack:
        agents = {node: stack.enter_context(connect(f"node {node}")) for node in outputs}
        for node, agent in agents.items():
            # Otherwise thousands of agents take all the memory that this machine allows for TCP.
            agent.setsockopt(socket.SOL_SOCKET, socket.SO_SNDBUF, max(65_536, 2**24 // len(agents)))
            agent.setblocking(False)
            selector.register(agent, selectors.EVENT_WRITE, memoryview(outputs[node]))
        while selector.get_map():
            events = selector.select(120)
            assert events, "the broker has stopped reading"
            for (agent, _, _, rest), _ in events:
                if rest := rest[agent.send(rest):]:
                    selector.modify(agent, selectors.EVENT_WRITE, rest)
                else:
                    selector.unregister(agent)
                    agent.shutdown(socket.SHUT_WR)
        for agent in agents.values():
            agent.settimeout(120)
            assert agent.recv(1) == b""
