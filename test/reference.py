"""A slow, plain dealer that shares no code with the real one, and works in exact fractions.

It fixes what every secret, student and exercise must give. If the program stops agreeing with it,
old exercises can't be regraded any more, so mend the program and not this file.
"""
import hashlib
import struct
from fractions import Fraction

MASK = 2**64 - 1


def rotate(x, bits):
    return (x << bits | x >> (64 - bits)) & MASK


def siphash24(key, message):
    k0, k1 = struct.unpack("<2Q", key)
    constants = struct.unpack(">4Q", b"somepseudorandomlygeneratedbytes")
    v = [k ^ c for k, c in zip([k0, k1, k0, k1], constants)]

    def rounds(count):
        for a, b, bits in [(0, 1, 13), (2, 3, 16), (2, 1, 17), (0, 3, 21)] * count:
            v[a] = (v[a] + v[b]) & MASK
            v[b] = rotate(v[b], bits) ^ v[a]
            if b == 1:
                v[a] = rotate(v[a], 32)

    padded = message + bytes(7 - len(message) % 8) + bytes([len(message) % 256])
    for (word,) in struct.iter_unpack("<Q", padded):
        v[3] ^= word
        rounds(2)
        v[0] ^= word
    v[2] ^= 255
    rounds(4)
    return v[0] ^ v[1] ^ v[2] ^ v[3]


class Rng:
    """xoshiro256**. Stream n starts from outputs 4n to 4n + 3 of SplitMix64."""

    def __init__(self, seed, stream):
        self.state = []
        for i in range(4):
            z = (seed + (4 * stream + i + 1) * 0x9E3779B97F4A7C15) & MASK
            z = (z ^ z >> 30) * 0xBF58476D1CE4E5B9 & MASK
            z = (z ^ z >> 27) * 0x94D049BB133111EB & MASK
            self.state.append(z ^ z >> 31)

    def below(self, n):
        while True:
            a, b, c, d = self.state
            self.state = [a ^ b ^ d, a ^ b ^ c, a ^ c ^ (b << 17 & MASK), rotate(b ^ d, 45)]
            value, remainder = divmod((rotate(b * 5 & MASK, 7) * 9 & MASK) * n, 2**64)
            if remainder >= 2**64 % n:
                return value


def mean(values):
    return Fraction(sum(values), len(values))


def draw(population, rng):
    values = []
    for _ in range(population["size"]):
        z = sum(Fraction(2 * rng.below(65536) - 65535, 2 * 65536) for _ in range(12))
        values.append(population["mean"] + round(population["sd"] * z, 2))
    return {"name": population["name"], "values": values}


def permutation_test(data, resamples, rng):
    pool, size = data["first"]["values"] + data["second"]["values"], len(data["first"]["values"])
    observed = mean(pool[:size]) - mean(pool[size:])
    measure = {"greater": lambda d: d, "less": lambda d: -d, "two_sided": abs}[data["alternative"]]
    extreme = 0
    for _ in range(resamples):
        for i in range(size):
            j = i + rng.below(len(pool) - i)
            pool[i], pool[j] = pool[j], pool[i]
        extreme += measure(mean(pool[:size]) - mean(pool[size:])) >= measure(observed)
    return {"difference_in_means": round(observed, 4), "p_value": f"{extreme + 1}/{resamples + 1}"}


def bootstrap(data, resamples, rng):
    values = data["sample"]["values"]
    means = sorted(mean([values[rng.below(len(values))] for _ in values]) for _ in range(resamples))
    while Fraction(len(means) - 2, resamples) * 100 >= data["confidence"]:
        means = means[1:-1]
    return {"mean": round(mean(values), 4), "low": round(means[0], 4), "high": round(means[-1], 4)}


def regrade(secret, student, assignment):
    key = hashlib.sha256(secret.encode()).digest()[:16]
    datasets, answers = [], []
    for template in sorted(assignment["exercises"], key=lambda template: template["number"]):
        seed = siphash24(key, struct.pack("<Q", template["number"]) + student.encode())
        dataset = dict(template)
        dataset["data"] = data = dict(dataset.pop("design"))
        rng = Rng(seed, 0)
        for group in ["first", "second", "sample"]:
            if group in data:
                data[group] = draw(data[group], rng)
        datasets.append(dataset)

        solve = permutation_test if data["type"] == "permutation" else bootstrap
        answer = {"type": data["type"], **solve(data, template["resamples"], Rng(seed, 1))}
        answers.append({"number": template["number"], "answer": answer})
    return {"student": student, "datasets": datasets, "answers": answers}
