# For the scripts that try the package as its users get it. A release in the package's own folder
# checks different things from one in a project that has added it.
import pathlib, subprocess, tempfile


# Makes `code` the main file of a new project that adds the package, and checks that the program
# prints `expected`, both when it's built and when it's released.
def check_released(code, expected):
    package = pathlib.Path.cwd()
    with tempfile.TemporaryDirectory() as folder:
        project = pathlib.Path(folder, "game")
        subprocess.run(["stet", "new", project, "tool", "empty"], check=True)

        # With an empty cache, the first `stet add` takes two minutes. Later ones take a second.
        subprocess.run(["stet", "add", package, "local/nestedclocks"], cwd=project, check=True)
        (project / "src/main.stet").write_text(code)
        for command, program in [("build", "tmp/main"), ("release", "out/main")]:
            subprocess.run(["stet", command], cwd=project, check=True)
            printed = subprocess.check_output([project / program], text=True)
            assert printed == expected, printed


# The programs in test/callers are checked with the package, so they import it by its own name.
def caller(name):
    code = pathlib.Path(f"test/callers/{name}.stet").read_text()
    return code.replace("import nestedclocks", "import local/nestedclocks")
