#!/usr/bin/env python3
"""Renders an invoice, and answers the server's callbacks in a random order.

usage: invoice.py PORT
"""
import json
import random
import socket
import sys

FRAGMENTS = {
    "invoice": """\
Invoice {{order.number}}
{{with person = customer(order.buyer)}}
{{include "address"}}
{{end}}
No. {{left("Item", 16)}} {{right("Count", 5)}} {{right("Price", 9)}} {{right("Amount", 10)}}
{{for n, line in order.lines}}
{{with item = product(line.sku)}}
{{with price = money(item.price, 2, ",", ".")}}
{{with amount = money(line.count * item.price, 2, ",", ".")}}
{{right(n, 2)}}. {{left(item.name, 16)}} {{right(line.count, 5)}} {{right(price, 9)}} {{right(amount, 10)}}
{{end}}
{{end}}
{{end}}
{{end}}

{{with total = sum(line.count * product(line.sku).price for line in order.lines)}}
{{left("Total", 36)}} {{right(money(total, 2, ",", "."), 10)}}
{{end}}

{{if order.is_paid}}
Paid, with thanks.
{{else}}
Please pay into {{bank.account}}.
{{end}}
""",
    "address": "To {{person.name}}, {{person.town}}\n",
}

# There's no record `bank`. This order is paid, so it's never asked for.
RECORDS = {
    ("order", None): {
        "number": 1042,
        "buyer": 7,
        "is_paid": True,
        "lines": [{"sku": "pen", "count": 3}, {"sku": "ink", "count": 1}],
    },
    ("customer", 7): {"name": "Ann Lee", "town": "Leeds"},
    ("product", "pen"): {"name": "Fountain pen", "price": 12.5},
    ("product", "ink"): {"name": "Blue ink", "price": "4.00"},
}


def reply_to(ask):
    if "fragment" in ask:
        value = FRAGMENTS.get(ask["fragment"])
    else:
        value = RECORDS.get((ask["record"], ask.get("key")))
    if value is None:
        return {"type": "refuse", "ask": ask["ask"], "reason": "not found"}
    return {"type": "answer", "ask": ask["ask"], "value": value}


def main():
    server = socket.create_connection(("127.0.0.1", int(sys.argv[1])))

    def send(message):
        server.sendall(json.dumps(message).encode() + b"\n")

    send({"type": "render", "render": "demo", "template": '{{include "invoice"}}'})
    unfinished_line, asks = b"", []
    while True:
        # Asks pile up until the server goes quiet, and then any one of them is answered.
        server.settimeout(0.05 if asks else 30)
        try:
            received = server.recv(1 << 16)
        except socket.timeout:
            if not asks:
                sys.exit("the server has gone silent")
            send(reply_to(asks.pop(random.randrange(len(asks)))))
            continue
        if not received:
            sys.exit("the server closed the connection")

        *lines, unfinished_line = (unfinished_line + received).split(b"\n")
        for message in map(json.loads, lines):
            if message["type"] == "ask":
                asks.append(message)
            elif message["type"] == "text":
                print(message["text"], end="", flush=True)
            elif message["type"] == "done":
                return
            else:
                sys.exit(message["message"])


main()
