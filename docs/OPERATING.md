# Operating the service
This page gives the service's settings, and the steps for offering passes, running in public and
keeping backups. [README.md](../README.md) shows how to try it first.

## Settings
Each setting is an environment variable.

| Setting | Default | What it does |
|-|-|-|
| `DEVELOPER_TOKEN` | It's required | This is the developer's secret, which has to have at least 16 bytes |
| `HOST` and `PORT` | 127.0.0.1 and 8080 | The service listens there |
| `DATA` | data/ | The service keeps its data in this folder |
| `CALLS_PER_SECOND` | 20 | This is each license key's rate, and has to be a whole number from 1 |
| `IDLE_DAYS` | Not set | This lets [idle machines](REFERENCE.md#idle-machines) make way |
| `PASS_KEY` | Not set | This key signs passes. It may be left out or empty, but anything else that isn't an Ed25519 private key stops the service from starting |

**If you move the program, move the `stet-keys-…` file that's beside it too.** That's the process
which holds the private key, and the service needs it even without `PASS_KEY`.

## Offering passes
To let the app [run offline](REFERENCE.md#running-offline), make a key once, with OpenSSL 3. Keep
the first file secret, and build the second into the app:

    openssl genpkey -algorithm ed25519 -out pass-key.pem
    openssl pkey -in pass-key.pem -pubout -out pass-public.pem

Then set this in the shell that starts the service, before you start it:

    export PASS_KEY="$(cat pass-key.pem)"

Stet's own signing code is experimental, and its docs offer a build with `--crypto openssl` instead.

## Running in public
`stet build` isn't for shipping, so make a release, which takes a few minutes to prove and test.
Make the developer's token once, too, and the pass key as above:

    stet release
    (umask 077 && openssl rand -hex 32 >developer-token)

Start it with your own host name in place of licenses.example.com, and without the second line if
you offer no passes. It's listening once it prints `ready`, and Ctrl-C or SIGTERM stops it:

    export DEVELOPER_TOKEN="$(cat developer-token)"
    export PASS_KEY="$(cat pass-key.pem)"
    export STET_BEHIND_PROXY=https
    export HOSTS=licenses.example.com
    out/main

It still listens on 127.0.0.1:8080 alone. So point that name at this machine, and run a proxy there
that ends TLS, passes `Host` on unchanged and adds the caller's address to `X-Forwarded-For`. Caddy
does all three, and gets its own certificate if ports 80 and 443 are open:

    caddy reverse-proxy --from licenses.example.com --to 127.0.0.1:8080

https://licenses.example.com/healthz should then say `ok`. A request for another host name gets 421.

The first start warns that there's no data yet. From then on, set `DATA_THERE=1` too, so that the
service refuses to start if its data is missing. To run it on another machine, copy all of out/.

## Backing up and restoring
**Never replace the data folder while the service runs.** It can go on answering 201 for a moment,
and those sales are lost. For a backup or a restore, stop the service and wait until it has exited.
Then run these where you start it, with the same `DATA` if you set one, and start it again.

To back up:

    mkdir -p -m 700 backups
    tar -czf "backups/$(date -u +%Y%m%dT%H%M%SZ).tar.gz" -C "${DATA:-data}" .

Copy that file to another machine, and keep pass-key.pem and developer-token there too, since they
aren't in it. The service doesn't know of these backups, so it still says at its start that it knows
of none.

To restore the newest backup, or another that you name in the first line:

    backup=$(ls backups/*.tar.gz | tail -n 1)
    folder=$(realpath "${DATA:-data}")
    restored=$(mktemp -d "$folder.restored-XXXXXX") &&
      tar -xzf "$backup" -C "$restored" &&
      mkdir -p "$folder" && mv "$folder" "$(mktemp -d "$folder.replaced-XXXXXX")" &&
      mv "$restored" "$folder"

What was there is kept in a folder such as data.replaced-x7Kq2b, until you remove it.

**A restore forgets all that came after the backup.** Send it again from your shop's and your build
system's records, the releases first and then the rest in its first order. Each is dated when it's
sent again.

| Forgotten | So | You should |
|-|-|-|
| A release | Nobody is told of it | Publish it again. A license whose updates have ended since it first came out won't get it, unless you give it a renewal |
| A sale | Its key gets 401 | Record it again, and send the customer the new key |
| A renewal or an upgrade | Its releases or seats are missing | Record it again |
| A refund, even an early one | The purchase counts again, or can be recorded | Send the refund again |
| A replaced key | The old key works again, even if it had leaked, and the new one gets 401 | Replace it again, and send the customer that key |
| A pass, and any hold that it left | It still works until it expires, but keeps no seat, so two computers can use one | Wait, for 30 days at most. It can't be called back |
| The end of a hold | The hold is back, until it expires | End it again |
| A machine's activation or release | Its computer needs a seat again, and may get another number. A machine that was released or made way is back | Tell customers who are refused to release the old machine again |
| A check-in | Its ticket counts as lost, and the labels and `last_seen_at` are old. So a computer that has changed much counts twice, and one that's in use can look idle | Leave `IDLE_DAYS` unset until computers have had time to check in, and have a spare machine released |
