import argparse


def alert(args):
    from ops.alerts import notify
    notify("testing")


def nightly(args):
    from ops.jobs import Job
    Job().run()


if __name__ == "__main__":
    parser = argparse.ArgumentParser()
    subcommands = parser.add_subparsers(required=True)
    subcommands.add_parser("alert").set_defaults(func=alert)
    subcommands.add_parser("nightly").set_defaults(func=nightly)
    args = parser.parse_args()
    args.func(args)
