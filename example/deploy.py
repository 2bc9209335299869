from ops.alerts import notify

if __name__ == "__main__":
    notify("deployed")
