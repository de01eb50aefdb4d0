"""Helpers for the scripts: they make up piles, and write them as the program's input."""
import random
from itertools import accumulate


def as_input(receipts):
    """The names mustn't need quotes."""
    return "".join(",".join(receipt) + "\n" for receipt in receipts)


def save(path, text):
    with open(path, "w", encoding="utf-8", newline="") as file:
        file.write(text)


def shop(receipts, products):
    """A few products are popular and most are rare, and half the receipts have a bundle."""
    names = [f"product {number}" for number in range(products)]
    weights = list(accumulate(1 / (rank + 3) for rank in range(products)))

    def pick(low, high):
        return random.choices(names, cum_weights=weights, k=random.randint(low, high))

    bundles = [pick(2, 4) for _ in range(200)] + [[]] * 200
    return [pick(1, 6) + random.choice(bundles) for _ in range(receipts)]


def mixed_appetites(receipts, products):
    """Big baskets hold more of everything, so even very long rules beat their shorter forms."""
    appetites = (random.random() for _ in range(receipts))
    baskets = ([f"p{i}" for i in range(products) if random.random() < a] for a in appetites)
    return [basket for basket in baskets if basket]


def at_random(receipts, length, names):
    """Yields receipts that each have `length` of the names, so that every rule is luck."""
    return (random.sample(names, length) for _ in range(receipts))
