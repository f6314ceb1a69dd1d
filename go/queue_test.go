package codesets

import (
	"reflect"
	"slices"
	"testing"
)

// queuedCalls has every question whose cost can grow with a catalog.
func queuedCalls(before, after *Catalog, set, code string) map[string]func() (any, error) {
	return map[string]func() (any, error){
		"Sets":          func() (any, error) { return after.Sets() },
		"List":          func() (any, error) { return after.List(set) },
		"Explain":       func() (any, error) { return after.Explain(set, code) },
		"OutdatedRules": func() (any, error) { return after.OutdatedRules() },
		"Compare":       func() (any, error) { return Compare(before, after) },
		"Causes":        func() (any, error) { return Causes(before, after) },
		"CausesIn":      func() (any, error) { return CausesIn(before, after, set) },
	}
}

func TestNoMethodIsLeftOutOfQueuedCalls(t *testing.T) {
	methods := reflect.TypeFor[*Catalog]()
	for i := range methods.NumMethod() {
		name := methods.Method(i).Name
		if queuedCalls(nil, nil, "", "")[name] == nil && !slices.Contains([]string{"Check", "Close", "Release"}, name) {
			t.Error("no burst tests", name)
		}
	}
}
