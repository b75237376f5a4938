"""Reads a printed plan, and checks every line of it against the site, by trigonometry.

Angles are in hundredths of a degree, clockwise from due north.
"""
import itertools
import math
import re
from collections import namedtuple

TURN = 36_000
ANGLE = r"(\d+\.\d\d)°"
HEADING = re.compile(rf"aim {ANGLE} ± {ANGLE}, beam {ANGLE} to {ANGLE}, load (\d+) of (\d+)(.*)")
MEMBER = re.compile(rf"  (\S+) at {ANGLE}")
CAVEAT = "There are too many kinds of antenna to try every order, so another may serve more."

Antenna = namedtuple("Antenna", "width range capacity aimed")
Customer = namedtuple("Customer", "angle squared_distance line")
Beam = namedtuple("Beam", "aim start room members")


def hundredths(degrees):
    return round(float(degrees) * 100)


def angle_of(east, north):
    """Returns None at the mast. Equal directions give equal floats, and multiples of 45° are exact."""
    divisor = math.gcd(east, north)
    if divisor == 0:
        return None
    east, north = east // divisor, north // divisor
    angle = math.degrees(math.atan2(east, north)) * 100 % TURN
    return round(angle) if max(abs(east), abs(north)) == 1 else angle


def total_swing(today, planned):
    return sum(min((a - b) % TURN, (b - a) % TURN) for a, b in zip(today, planned))


class PrintedPlan:
    def __init__(self, site, output, turns=None, room=0, whole=False):
        self.antennas = {
            name: Antenna(hundredths(each.width), each.range, each.capacity, None if each.aimed is None else hundredths(each.aimed) % TURN)
            for name, each in site.antennas.items()
        }
        self.max_turns, self.min_room, self.is_whole = turns, hundredths(room), whole
        self.forbidden = [(hundredths(start), hundredths(end - start) % TURN) for start, end in site.forbidden]
        self.customers = {
            name: Customer(angle_of(east, north), east**2 + north**2, line)
            for line, (name, (east, north)) in enumerate(site.customers.items())
        }

        assert output.endswith("\n")
        self.summary, *sections = (section.split("\n") for section in output[:-1].split("\n\n"))
        self.reasons = []
        if sections[-1][0] == "Left out:":
            self.reasons = [re.fullmatch(r"  (\S+): (.+)", line).groups() for line in sections.pop()[1:]]
            assert self.reasons, "an empty list isn't printed"

        self.beams = {}
        assert len(sections) == len(self.antennas)
        for name, (heading, *lines) in zip(self.antennas, sections):
            assert heading.startswith(f"{name}: "), heading
            if (heading, lines) != (f"{name}: switch off, {self.why_off(self.antennas[name])}", []):
                self.beams[name] = self.read_beam(self.antennas[name], heading[len(name) + 2 :], lines)
        self.servers = {member: name for name, beam in self.beams.items() for member in beam.members}
        self.turned = [name for name, beam in self.beams.items() if self.antennas[name].aimed not in (None, beam.aim)]

    def kind_of(self, name):
        antenna = self.antennas[name]
        return antenna.width, antenna.range, antenna.capacity

    def why_off(self, antenna):
        if antenna.aimed is not None:
            reach = antenna.width // 2 + self.min_room
            first = antenna.aimed - reach
            if any((start - first) % TURN <= 2 * reach or (first - start) % TURN <= span for start, span in self.forbidden):
                return "not clear of forbidden directions"
        return "no customers"

    def read_beam(self, antenna, heading, lines):
        *angles, load, capacity, work = HEADING.fullmatch(heading).groups()
        aim, room, start, end = map(hundredths, angles)
        assert aim < TURN and room >= self.min_room, heading
        mark = ", too tight to round" if self.is_whole and aim % 100 else ""
        if antenna.aimed is None:
            assert work == mark, heading
        else:
            assert work == (", keep as mounted" if aim == antenna.aimed else f", turn from {antenna.aimed / 100:.2f}°{mark}"), heading
        assert (start, end) == ((aim - antenna.width // 2) % TURN, (aim + antenna.width // 2) % TURN), heading
        assert 0 < len(lines) == int(load) <= antenna.capacity == int(capacity), heading

        members = [MEMBER.fullmatch(line).groups() for line in lines]
        for name, bearing in members:
            assert hundredths(bearing) == math.floor(self.customers[name].angle), name
        turns = [(hundredths(bearing) - start) % TURN for _, bearing in members]
        assert turns == sorted(turns), f"{heading}: the list isn't clockwise"
        return Beam(aim, start, room, [name for name, _ in members])

    def check(self):
        served = [member for beam in self.beams.values() for member in beam.members]
        named = served + [name for name, _ in self.reasons]
        assert sorted(named) == sorted(self.customers), "everyone is listed exactly once"
        noun = "customer" if len(self.customers) == 1 else "customers"
        assert self.summary[0] == f"Serving {len(served)} of {len(self.customers)} {noun}.", self.summary
        mounted = sum(antenna.aimed is not None for antenna in self.antennas.values())
        noun = "antenna" if mounted == 1 else "antennas"
        turning = [f"Turning {len(self.turned)} of {mounted} mounted {noun}."] if mounted else []
        assert self.summary[1:] == turning or (self.summary[1:] == turning + [CAVEAT] and len(self.antennas) > 12), self.summary
        assert self.max_turns is None or len(self.turned) <= self.max_turns
        self.check_swings()

        across = {name: self.across_beam(name) for name in self.beams}
        for name, beam in self.beams.items():
            self.check_room(name, beam)
            self.check_group(name, across[name])
        for name, reason in self.reasons:
            assert self.is_true(name, reason, across), f"{name}: {reason}"

    def check_swings(self):
        for kind in {self.kind_of(name) for name in self.turned}:
            alike = [name for name in self.turned if self.kind_of(name) == kind]
            today, planned = [self.antennas[name].aimed for name in alike], [self.beams[name].aim for name in alike]
            assert total_swing(today, planned) == min(total_swing(today, other) for other in itertools.permutations(planned))

    def check_room(self, name, beam):
        """The beam can turn by its room either way. Unless it's kept or rounded, that's within a hundredth of all it can turn."""
        clockwise, back = self.leeway(name, beam.aim)
        assert min(clockwise, back) == beam.room >= 0, name
        is_rounded = self.is_whole and beam.aim % 100 == 0
        assert beam.aim == self.antennas[name].aimed or is_rounded or abs(clockwise - back) <= 1, name

    def leeway(self, name, aim):
        """Returns how far the beam could turn each way from this aim. One is negative if the aim isn't safe."""
        width = self.antennas[name].width
        first_edge = (aim - width // 2) % TURN
        turns = [(self.customers[member].angle - first_edge) % TURN for member in self.beams[name].members]
        clockwise, back = math.floor(min(turns)), math.floor(width - max(turns))
        for start, span in self.forbidden:
            ahead = (start - first_edge) % TURN
            clockwise = min(clockwise, ahead - width - 1)
            back = min(back, TURN - ahead - span - 1)
        return clockwise, back

    def check_rounding(self, exact):
        """Compares this plan with the one without --whole, and returns what became of each aim."""
        assert len(self.servers) == len(exact.servers) and len(self.turned) <= len(exact.turned)
        outcomes, aims = [], {}
        for name, beam in exact.beams.items():
            heir = self.servers[beam.members[0]]
            assert set(self.beams[heir].members) == set(beam.members), name
            assert heir == name or (name in exact.turned and heir in exact.turned), name
            assert self.kind_of(heir) == self.kind_of(name), name
            nearest = (beam.aim + 50) // 100 * 100
            other = nearest + (100 if nearest <= beam.aim else -100)
            if beam.aim == self.antennas[name].aimed:
                outcome, aims[name] = "kept", beam.aim
            elif min(exact.leeway(name, nearest)) >= self.min_room:
                outcome, aims[name] = "rounded", nearest % TURN
            elif min(exact.leeway(name, other)) >= self.min_room:
                outcome, aims[name] = "rounded the other way", other % TURN
            else:
                outcome, aims[name] = "not rounded", beam.aim
            assert self.beams[heir].aim == aims[name], name
            outcomes.append(outcome)

        # Equal antennas only trade aims to swing less.
        for kind in {self.kind_of(name) for name in exact.turned}:
            alike = [name for name in exact.turned if self.kind_of(name) == kind]
            today = [self.antennas[name].aimed for name in alike]
            own, printed = [aims[name] for name in alike], [self.beams[name].aim for name in alike]
            assert own == printed or total_swing(today, printed) < total_swing(today, own), alike
        return outcomes

    def check_group(self, name, across):
        """From its first customer to its last, a group has everyone in range, and nobody of another."""
        places = [across[member] for member in self.beams[name].members]
        first, last = min(places), max(places)
        for other, place in across.items():
            if first <= place <= last:
                assert self.servers.get(other) == (name if self.reaches(name, other) else None), (name, other)

    def across_beam(self, antenna):
        """Returns a key for each customer in the beam, which sorts them from its first edge."""
        return {
            name: (turn, customer.squared_distance, customer.line)
            for name, customer in self.customers.items()
            if customer.angle is not None and (turn := self.turn_into(antenna, name)) <= self.antennas[antenna].width
        }

    def turn_into(self, antenna, name):
        return (self.customers[name].angle - self.beams[antenna].start) % TURN

    def reaches(self, antenna, name):
        return self.customers[name].squared_distance <= self.antennas[antenna].range ** 2

    def is_true(self, name, reason, across):
        angle = self.customers[name].angle
        if angle is None:
            return reason == "at the mast itself, in no direction"
        reaching = [antenna for antenna in self.antennas if self.reaches(antenna, name)]
        if not reaching:
            return reason == "out of every antenna's range"
        if any((angle - start) % TURN <= span for start, span in self.forbidden):
            return reason == "in a forbidden direction"

        behind = min(((angle - start - span) % TURN for start, span in self.forbidden), default=TURN)
        ahead = min(((start - angle) % TURN for start, _ in self.forbidden), default=TURN)
        if min(behind, ahead) < 1:
            return reason == "less than 0.01° from a forbidden direction"
        if all(self.antennas[antenna].width + 2 > round(behind + ahead) for antenna in reaching):
            return reason == "no antenna in range fits between the forbidden directions on either side"

        facing = [antenna for antenna in self.beams if name in across[antenna]]
        able = [antenna for antenna in facing if antenna in reaching]
        spare = [antenna for antenna in able if len(self.beams[antenna].members) < self.antennas[antenna].capacity]
        roomy = [a for a in spare if self.min_room <= self.turn_into(a, name) <= self.antennas[a].width - self.min_room]
        if roomy:
            return all(self.is_cut_off(name, antenna, across[antenna]) for antenna in roomy) and any(
                reason == f"in the beam of {antenna}, but cut off from its group by another" for antenna in roomy
            )
        if spare:
            return reason == f"in the beam of {spare[0]}, but too near its edge"
        if able:
            return any(reason == f"in the beam of {antenna}, which is full" for antenna in able)
        if facing:
            return any(reason == f"in the direction of {antenna}, but out of its range" for antenna in facing)
        return reason == "outside every beam"

    def is_cut_off(self, name, antenna, across):
        first, last = sorted([across[name], across[self.beams[antenna].members[0]]])
        return any(first < place < last and self.servers.get(other, antenna) != antenna for other, place in across.items())
