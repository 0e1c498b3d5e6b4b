"""Plans for the scripts. Each channel's name is as long as a name may be."""


def channel(name, centre_hz, bandwidth_hz):
    return {"name": name.ljust(100, "x"), "centre_hz": centre_hz, "bandwidth_hz": bandwidth_hz}


def plan_of(transmitter_centres, receiver_centres):
    """Makes a plan whose channels are all 0 wide."""
    return {
        "name": "Show",
        "transmitters": [channel(f"T{i}-", hz, 0) for i, hz in enumerate(transmitter_centres)],
        "receivers": [channel(f"R{i}-", hz, 0) for i, hz in enumerate(receiver_centres)],
    }


def spaced(count, step_hz):
    return [500_000_000 + step_hz * i for i in range(count)]


def scattered(count, rng):
    return [rng.randrange(470_000_000, 700_000_000) for _ in range(count)]


gala = {
    "name": "Gala",
    "transmitters": [channel("A", 500_000_000, 200_000), channel("B", 500_400_000, 200_000)],
    "receivers": [channel("Desk", 500_000_000, 100_000)],
}

# This is the largest plan allowed. Its 1,000 transmitters have 1,000,000 products of order 2, and
# all are within 2 GHz of the first receiver. The others are much further away.
festival = {
    "name": "Festival",
    "transmitters": [
        channel(f"T{i}", 470_000_000 + i * i * 7919 % 200_000_000, i) for i in range(1000)
    ],
    "receivers": [channel(f"R{i}", 600_000_000 + i * 2_900_000_000, 25_000) for i in range(1000)],
}
