"""Really runs a generated script, and says what Python did."""
import ast
import os
import sys
import traceback
import types


def run_in_this_process(folder, script, switches):
    started = []

    def watch(event, arguments):
        if event == "exec" and arguments[0].co_filename.startswith(folder):
            started.append(os.path.relpath(arguments[0].co_filename, folder))

    os.environ.clear()
    os.environ.update({switch: "1" for switch in switches})
    sys.dont_write_bytecode = True
    sys.path.insert(0, folder)
    sys.addaudithook(watch)
    path = os.path.join(folder, script)
    try:
        with open(path) as file:
            exec(compile(file.read(), path, "exec"), vars(types.ModuleType("__main__")))
    except Exception as error:
        frames = [frame for frame in traceback.extract_tb(error.__traceback__) if frame.filename.startswith(folder)]
        return type(error).__name__, [f"{os.path.relpath(f.filename, folder)}:{f.lineno}" for f in frames], started
    return None, [], started


def really_run(folder, script, switches=()):
    """Returns the error's name or None, its stack, and the files in the order that they started."""
    reading, writing = os.pipe()
    child = os.fork()
    if child == 0:
        try:
            os.write(writing, repr(run_in_this_process(os.path.abspath(folder) + "/", script, switches)).encode())
        finally:
            os._exit(0)
    os.close(writing)
    with open(reading) as pipe:
        answer = ast.literal_eval(pipe.read())
    os.waitpid(child, 0)
    return answer
