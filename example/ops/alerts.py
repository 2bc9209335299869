import ops.jobs as jobs


class PageOnCall(jobs.Job):
    pass


def notify(message):
    print(message)
