from ops.jobs import Job

if __name__ == "__main__":
    Job().run()
