// The only routes by which the program may print, or reach a file or another program. A claim about
// one call says nothing about another that does the same, so these keep the other claims whole.
part of main

import exec
import file_details
import ./backups
import ./folders { Folders }
import ./page_cache
import ./reports { Report }
import ./storage { Storage }

// A report is made only where a claim says what's in it, and nothing else reaches standard output.
claim never uses Report.new except [offload_job.offload_shoot]
claim never uses Stdout except [Console.print, cli.read, cli.report]

// Each call on a source or a target goes through the function that gives it a time limit.
claim never uses Storage except [
  Storage.name,
  storage.list,
  storage.look_up,
  storage.evict,
  storage.read,
  storage.create,
  storage.write,
  storage.rename,
  storage.prepare_aside,
  storage.set_aside,
  storage.sync,
  storage.remove,
]

// These are the only calls allowed in the last list that take a path and not an open folder. The
// claims on Folders.open and check_in_place keep them to the given folders, and open only the
// targets to edit.
claim never uses Folders.open except [offload_job.run, restore_job.run]
claim never uses io.Folder.open_to_edit except [Folders.open]
claim never uses io.Folder.open_to_read except [Folders.open]
claim never uses io.is_same_file except [Folders.open]
claim never uses io.is_within except [Folders.open]
claim never uses io.stat except [Folders.open, folders.Top.check_in_place]

// dd is started only where the claims say what it's given.
claim never uses exec.start except [page_cache.evict, page_cache.is_unsupported]
claim never uses page_cache.evict except [Folders.evict]

// There's no way around the rules on moves, which stand at two levels. Each job's `run` says which
// files may be moved, so every move has to be made inside one of those.
claim never uses io.Folder.rename_new except [offload_job.run, restore_job.run]

// That lets off all that a job calls. Draft's methods say what has to come before a move, so within
// a job every move also has to go through Storage, and from there only through those methods.
claim never uses io.Folder.rename_new except [Folders.rename, Folders.set_aside]
claim never uses Storage.rename except [backups.Draft.finish, backups.Draft.restore]
claim never uses Storage.set_aside except [backups.Draft.finish]

// Reads are listed one by one too, so that none can name a file outside the given folders.
claim never uses files except [
  io.Folder.open_to_read,
  io.is_same_file,
  io.is_within,
  io.stat,
  io.Folder.stat,
  io.Folder.list_names,
  io.Folder.open,
  file_details.metadata_in,
  io.File.size,
  io.File.read_exact,
  io.Folder.create_new,
  io.Folder.open_to_write,
  io.Folder.remove,
  io.Folder.remove_tree,
  io.Folder.rename_new,
  io.Folder.open_to_edit,
  FileControl.flock,
  io.Folder.make_folders,
  io.Folder.sync,
  io.File.write_at,
  io.File.sync,
  io.File.close,
  exec.start,
]
