package copperline_test

import (
	"go/ast"
	"go/importer"
	"go/parser"
	"go/token"
	"go/types"
	"os/exec"
	"strings"
	"testing"
)

// The library leaves part of a result unset if it isn't needed, and Go's garbage collector follows
// every pointer in a Go variable. So a C struct that holds one has to be read where it lies.
func TestNoVariableCopiesACStructThatHoldsAPointer(t *testing.T) {
	files := token.NewFileSet()
	seen := 0
	for name, object := range definitionsAfterCgo(t, files) {
		variable, ok := object.(*types.Var)
		place := files.Position(name.Pos())
		isGenerated := strings.HasPrefix(name.Name, "_cgo") || !strings.HasSuffix(place.Filename, ".go") ||
			strings.Contains(place.Filename, "_cgo_")
		if !ok || isGenerated || !strings.Contains(variable.Type().String(), "_Ctype_") {
			continue
		}

		seen++
		if _, isStruct := variable.Type().Underlying().(*types.Struct); isStruct && holdsPointer(variable.Type()) {
			t.Errorf("%v: %s is a copy of a C struct that holds a pointer", place, name.Name)
		}
	}
	if seen == 0 {
		t.Error("found no variables of C's types, so nothing was checked")
	}
}

func holdsPointer(kind types.Type) bool {
	switch kind := kind.Underlying().(type) {
	case *types.Struct:
		for field := range kind.Fields() {
			if holdsPointer(field.Type()) {
				return true
			}
		}
	case *types.Array:
		return holdsPointer(kind.Elem())
	case *types.Basic:
		return kind.Kind() == types.UnsafePointer
	case *types.Pointer:
		return true
	}
	return false
}

func definitionsAfterCgo(t *testing.T, files *token.FileSet) map[*ast.Ident]types.Object {
	paths, err := exec.Command("go", "list", "-compiled", "-f", `{{join .CompiledGoFiles "\n"}}`).Output()
	if err != nil {
		t.Fatal(err)
	}

	var parsed []*ast.File
	for _, path := range strings.Split(strings.TrimSpace(string(paths)), "\n") {
		file, err := parser.ParseFile(files, path, nil, 0)
		if err != nil {
			t.Fatal(err)
		}
		parsed = append(parsed, file)
	}

	info := &types.Info{Defs: map[*ast.Ident]types.Object{}}
	config := types.Config{Importer: importer.Default()}
	if _, err := config.Check("copperline", files, parsed, info); err != nil {
		t.Fatal(err)
	}
	return info.Defs
}
