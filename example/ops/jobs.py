from ops import alerts


class Job:
    def run(self):
        alerts.notify("finished")
