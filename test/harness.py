"""What the scripts that compare $PROGRAM with Python have in common."""
import concurrent.futures
import dataclasses
import multiprocessing
import os
import re
import subprocess
import traceback


def write_files(folder, files):
    """Text gets a final newline if it has none, and bytes don't. A path that ends with a slash is an empty folder."""
    for path, contents in files.items():
        os.makedirs(os.path.dirname(f"{folder}/{path}"), exist_ok=True)
        if isinstance(contents, str):
            contents = (contents.removesuffix("\n") + "\n").encode()
        if not path.endswith("/"):
            with open(f"{folder}/{path}", "wb") as file:
                file.write(contents)


class Report:
    """What $PROGRAM printed for one command line. Without --order, its order is None."""

    def __init__(self, text):
        self.text = text
        headline, *lines = [line.strip() for line in text.strip().split("\n")]
        self.launch, _, self.verdict = headline.partition(": ")
        self.is_failure = self.verdict not in ("ok", "may break")
        has_order = lines and lines[-1].startswith("Load order: ")
        self.order = lines.pop().removeprefix("Load order: ").split(", ") if has_order else None
        self.caught = set(re.findall(r"this catches the error from using (\S+) too early", text))
        self.stack, self.explanation = [], []
        for line in lines:
            if frame := re.fullmatch(r"(\S+\.py:\d+) +(\S+) +(.*)", line):
                self.stack.append(frame.groups())
            elif not line.startswith(("Note: ", "Whether it happens depends on ")):
                self.explanation.append(line)
        self.places = [place for place, _, _ in self.stack]


@dataclasses.dataclass
class Output:
    text: str
    reports: list
    exit_code: int


def run_program(*arguments):
    """Runs $PROGRAM, which mustn't print an error."""
    result = subprocess.run([os.environ["PROGRAM"], *arguments], capture_output=True, text=True)
    assert not result.stderr, f"{arguments[:4]}: {result.stderr}"
    return Output(result.stdout, [Report(text) for text in re.split(r"\n(?=\S)", result.stdout)], result.returncode)


def run_with_and_without_commands(*arguments):
    """For a project that has no subcommands, where --commands has to make no difference."""
    output = run_program(*arguments)
    assert run_program(*arguments, "--commands").text == output.text, f"{arguments[:4]}: --commands changes a report"
    return output


def expect(actual, expected, what):
    assert actual == expected, f"{what} should be {expected}"


def in_fork(function, *arguments):
    """Calls the function in a copy of this process, so that what it imports and changes is gone afterward."""
    receiving, sending = multiprocessing.Pipe(False)
    child = os.fork()
    if child == 0:
        try:
            sending.send(function(*arguments))
        except BaseException:
            traceback.print_exc()
        finally:
            os._exit(0)
    sending.close()
    result = receiving.recv()
    os.waitpid(child, 0)
    return result


def map_in_parallel(function, *iterables, chunksize=1):
    with concurrent.futures.ProcessPoolExecutor(min(4, os.cpu_count())) as pool:
        return list(pool.map(function, *iterables, chunksize=chunksize))
