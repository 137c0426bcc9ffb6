#!/usr/bin/env python3
"""Builds each model as a modeller would, from nothing but the PDF, and compares it with the mesh."""
import collections
import itertools
import os
import random
import re
import subprocess
from pathlib import Path

from patterns.geometry import sides
from patterns.matching import check_stretches, match_by_gluing, match_by_lengths
from patterns.mesh_makers import add_slivers, as_it_is, flatten_faces, inside_out, roughen, twist, write_obj
from patterns.mesh_model import NARROW, read_mesh, read_obj
from patterns.pdf_reader import PENS, read_paper

PROGRAM = os.environ["PROGRAM"]
INSIDE_NOTE = "note: the printed side goes inside the model\n"


def run(*arguments):
    return subprocess.run([PROGRAM, *arguments], check=True, capture_output=True, text=True).stderr


def check_warning(paper, summary):
    small = sum(label.size < 1.2 for edge in paper.edges for label in edge.labels)
    assert re.findall(r"warning.* on (\d+) edge", summary) == ([str(small)] if small else [])


def sides_to_print(seed):
    """Trying every mesh both ways would take over a minute."""
    return [[], ["--inside"]] if seed < 4 else [[]]


def size_in(summary):
    return int(re.search(r"(\d+) mm", summary)[1])


def unfold(name, *options, given=as_it_is):
    """Returns the paper, the mesh of in.obj, and what the program said when it was `given` that."""
    Path("given.obj").write_text(given(Path("in.obj").read_text()))
    run("encode", "given.obj", "-o", "in.peel")
    summary = run("unfold", "in.peel", "-o", "out.pdf", *options)
    print(f"{name}: {summary}", end="")
    is_inside = "--inside" in options
    return read_paper("out.pdf", is_inside), read_mesh("in.obj", size_in(summary), is_inside), summary


def glue_sample(shape, detail, *options, is_twisted=True, given=as_it_is):
    """Checks that a sample's paper glues into its mesh. Returns the paper and what the program said."""
    run("sample", shape, "--detail", str(detail), "-o", "in.obj")
    if is_twisted:
        twist("in.obj")
    paper, mesh, summary = unfold(" ".join([shape, given.__name__, *options]), *options, given=given)
    matched = next(match_by_gluing(paper, mesh), None)
    assert matched, "with its print on the side that was asked for, the paper isn't the mesh"
    check_stretches(paper, mesh, matched)
    return paper, summary


def pens_on(paper):
    return {pen for lines in paper.lines for _, pen in lines}


def check_inside_out_tetrahedron():
    vertices = "v 0 0 0\nv 3 0 0\nv 0 2 0\nv 0 0 1\n"
    Path("in.obj").write_text(vertices + "f 1 2 3\nf 1 4 2\nf 2 4 3\nf 3 4 1\n")
    paper, _, _ = unfold("an inside-out tetrahedron", "--size", "60")
    assert {pen for _, pen in paper.lines[0]} == {"cut", "mountain"}, "the print ends up inside"


def check_ridge_with_face_of_no_area():
    vertices = "v 0 0 0\nv 2 0 0\nv 0 2 0\nv 0 0 2\nv 1 0 0\n"
    Path("in.obj").write_text(vertices + "f 1 3 2\nf 1 5 4\nf 5 2 4\nf 1 2 5\nf 2 3 4\nf 3 1 4\n")
    paper, _, summary = unfold("a ridge with a face of no area along it", "--size", "50")
    uses = collections.Counter(label.number for edge in paper.edges for label in edge.labels)
    assert set(uses.values()) == {2}, f"a number has no mate: {uses}"
    assert "warning" not in summary


def check_samples():
    pens_used = set()
    for paper, summary in [
        glue_sample("tetrahedron", 1, is_twisted=False),
        glue_sample("cube", 4, "--paper", "letter", is_twisted=False),
        glue_sample("star", 3, "--paper", "a3", "--size", "200"),
        glue_sample("pear", 16),
    ]:
        assert "warning" not in summary and "note" not in summary
        pens_used |= pens_on(paper)
    assert pens_used == set(PENS.values())


def check_inside_out_samples():
    """The model is still the shape with its print outside, and not its mirror image."""
    for shape, detail in [("tetrahedron", 2), ("cube", 2), ("star", 1), ("sphere", 2), ("pear", 3)]:
        _, summary = glue_sample(shape, detail, given=inside_out)
        assert summary.splitlines()[1].startswith("note: the mesh is inside out")


def check_samples_with_print_inside():
    """With --inside, the model is the shape with its print inside, and not its mirror image."""
    pens_used = set()
    for (shape, detail, options), given in itertools.product(
        [
            ("tetrahedron", 2, []),
            ("cube", 2, ["--paper", "letter"]),
            ("star", 2, ["--paper", "a3", "--size", "200"]),
            ("pear", 3, []),
        ],
        [as_it_is, inside_out],
    ):
        paper, summary = glue_sample(shape, detail, "--inside", *options, given=given)
        assert summary == run("unfold", "in.peel", "-o", "outside.pdf", *options) + INSIDE_NOTE
        outward = read_mesh("in.obj", size_in(summary), is_inside=False)
        assert not any(match_by_gluing(paper, outward)), "this shape can't tell inside from outside"
        pens_used |= pens_on(paper)
    assert pens_used == set(PENS.values())


def check_faces_with_no_area():
    run("sample", "sphere", "--detail", "4", "-o", "sphere.obj")
    for seed in range(12):
        rng = random.Random(seed)
        points, faces = read_obj("sphere.obj")
        points = roughen(points, rng)
        flatten_faces(points, faces, rng)
        write_obj("in.obj", points, faces)
        for side in sides_to_print(seed):
            paper, mesh, summary = unfold(f"faces with no area, {seed}", "--size", "200", *side)
            assert len(mesh.slivers) == 4 + 3 + 3 * 2
            check_stretches(paper, mesh, match_by_lengths(paper, mesh))
            check_warning(paper, summary)


def check_slivers_along_edges():
    """Those along one edge never add up to 0.05 mm. A third of the meshes are inside out too."""
    for seed, (count, width) in itertools.product(range(30), [(5, 0), (3, 0.004), (1, 0.045)]):
        rng = random.Random(seed)
        run("sample", ["sphere", "star"][seed % 2], "--detail", "1", "-o", "in.obj")
        points, faces = read_obj("in.obj")
        points = roughen(points, rng)
        for ends in rng.sample([(a, b) for face in faces for a, b in sides(face) if a < b], 5):
            add_slivers(points, faces, ends, rng, count, width)
        write_obj("in.obj", points, faces)
        name = f"slivers of {width} mm, {seed}"
        given = inside_out if seed % 3 == 0 else as_it_is
        for side in sides_to_print(seed):
            paper, mesh, summary = unfold(name, "--size", "100", *side, given=given)
            assert len(mesh.slivers) >= 5 * count
            check_stretches(paper, mesh, match_by_lengths(paper, mesh), NARROW if width else 0)
            check_warning(paper, summary)


check_inside_out_tetrahedron()
check_ridge_with_face_of_no_area()
check_samples()
check_inside_out_samples()
check_samples_with_print_inside()
check_faces_with_no_area()
check_slivers_along_edges()
