"""Stocks a studio with real minerals, and judges or reworks a clear glaze that's offered them all."""
from .command import run, save

OXIDES = {
    "Li2O": 29.88, "Na2O": 61.98, "K2O": 94.2, "MgO": 40.3, "CaO": 56.08, "SrO": 103.62,
    "ZnO": 81.38, "B2O3": 69.62, "Al2O3": 101.96, "SiO2": 60.08,
}
OTHERS = ("B2O3", "Al2O3", "SiO2")
MINERALS = {
    "Feldspar": {"SiO2": 68.5, "Al2O3": 17, "K2O": 10, "Na2O": 3, "CaO": 0.3},
    "Silica": {"SiO2": 99.5, "Al2O3": 0.2},
    "Whiting": {"CaO": 56.1},
    "Kaolin": {"SiO2": 45.7, "Al2O3": 37.4, "K2O": 0.3, "CaO": 0.2, "MgO": 0.1},
    "Nepheline": {"SiO2": 60.7, "Al2O3": 23.3, "K2O": 4.6, "Na2O": 9.8, "CaO": 0.7},
    "Frit": {"SiO2": 46.5, "B2O3": 23.1, "Na2O": 10.3, "CaO": 20.1},
    "Dolomite": {"CaO": 30.5, "MgO": 21.9},
    "Spodumene": {"SiO2": 64.6, "Al2O3": 27.4, "Li2O": 8},
    "Strontium": {"SrO": 70.2},
    "Zinc": {"ZnO": 99},
}
FIRINGS = {
    "usual": [("K2O+Na2O", 0.1, 0.3), ("CaO", 0.2, 0.6), ("B2O3", 0.15, 0.35), ("Al2O3", 0.25, 0.45), ("SiO2", 2.5, 4)],
    "narrow": [("K2O+Na2O", 0.24, 0.26), ("CaO", 0.6, 0.63), ("Al2O3", 0.39, 0.41), ("SiO2", 3.5, 3.6)],
    "exact": [("K2O+Na2O", 0.3, 0.3), ("Al2O3", 0.3, 0.5), ("SiO2", 3, 4)],
    "fluid": [("SiO2", 1.5, 2.2)],  # About half of a shelf's materials can mend this, each with a tile.
    "thin": [("SiO2", 2, 2.002)],
}


def save_catalog(shelf):
    save("oxides", [["oxide", "molecular weight", "flux"]]
         + [[name, weight, "no" if name in OTHERS else "yes"] for name, weight in OXIDES.items()])
    save("materials", [["material", *OXIDES, "LOI"]]
         + [[name, *map(analysis.get, OXIDES), f"{100 - sum(map(float, analysis.values())):.2f}"]
            for name, analysis in shelf.items()])


def save_studio(rng, shelf_size, weights):
    """Each mineral comes from several suppliers, whose analyses differ a little."""
    shelf = {}
    for number in range(shelf_size):
        mineral = list(MINERALS)[number % len(MINERALS)]
        shelf[f"{mineral} {number}"] = {
            oxide: f"{percent * rng.uniform(0.85, 1):.2f}" for oxide, percent in MINERALS[mineral].items()
        }
    save_catalog(shelf)
    save("recipes", [["recipe", "material", "weight"]]
         + [["Clear", name, weight] for name, weight in zip(shelf, weights + [0] * shelf_size)])
    save("limits", [["firing", "oxide", "min", "max"]]
         + [[name, *limit] for name, limits in FIRINGS.items() for limit in limits])


def report(firing, *options):
    ran = run(firing, *options)
    assert ran.returncode == 1
    return ran.stdout


def rework(firing):
    ran = run(firing, "--replace", "Feldspar 0", "--with", "Nepheline 4")
    assert ran.returncode == (0 if ": reworked" in ran.stdout else 1)
    return ran.stdout
